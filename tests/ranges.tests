// Ranges for generated tests. With so few keys and so little room, a stream both repeats and
// overflows, and with four keys, it often has a dominant one.

pub type OneOfFourKeys = Int where 0 <= it < 4
pub type OneOfEightKeys = Int where 0 <= it < 8

pub type OneToFour = Int where 1 <= it <= 4
pub type OneToFive = Int where 1 <= it <= 5
pub type OneToEight = Int where 1 <= it <= 8
