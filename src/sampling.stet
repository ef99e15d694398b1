// Samples a stream's positions, and counts how often their keys recur.
//
// Each position is picked with some probability, the rate, and a key is counted from its first
// picked position on. Lowering the rate unpicks positions, until some key has none left and its
// place is free. This is known as adaptive sample and hold.

import random { Rng }

// The rate at which every position is picked.
pub const every_position = 1 << 62

// A probability, in units of 1 / every_position.
pub type Rate = Int where 1 <= it <= every_position

// A position's random number. The position is picked at any rate that's above its ticket.
pub type Ticket = Int where 1 <= it < every_position

pub fn draw_ticket(edit rng: Rng) -> Ticket { rng.between(1, every_position - 1) }

// Takes an eighth off a rate. A larger step would leave more of the meter empty, and a smaller one
// would mean more passes over it.
pub fn lowered(rate: Rate) -> Rate {
  require rate > 1

  rate - rate.ceil_div(8)
}

// A key's occurrences from its first picked position on, and the rate that it was picked at.
pub data Tally { count: Int, rate: Rate }

// Whether the key is known to make up more than half of a stream.
pub fn Tally.is_dominant(self, length: Int) -> Bool { @count > length / 2 }

// Makes the tally what it might have been if the lower rate had applied from the start. That
// leaves a count of 0 if none of the key's positions would have been picked.
pub fn Tally.thin(edit self, rate: Rate, edit rng: Rng) {
  proved require @count >= 1

  claim 0 <= @count <= old @count

  stays_picked = rng.below(@rate) < rate
  @rate = rate
  if stays_picked { return }

  // Nothing has depended on whether the key's later positions were picked, so that's decided now.
  later = @count - 1
  @count = later - draw_gap(rate, later, edit rng)
}

// The mean number of a key's positions that go by before one is picked.
pub fn mean_gap(rate: Rate) -> F64 { F64(every_position - rate) / F64(rate) }

// Returns how many of some positions go by before one is picked, which is all of them if none is.
// The gap has a geometric distribution, so one draw does for any number of positions.
fn draw_gap(rate: Rate, positions: Int, edit rng: Rng) -> Int {
  require positions >= 0

  probability = F64(rate) / F64(every_position)
  gap = (-rng.float()).log1p() / (-probability).log1p()
  gap.to_int_clamped(0, positions)
}
