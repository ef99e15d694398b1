// The textbook definition of entropy, which the tests compare the package with. It keeps every key,
// and shares no code with the package.

pub fn entropy_of<K: Ordered + Equal + Copy + Owned>(keys: [K]) -> F64 {
  var nats = 0.0
  for run in keys.sorted().chunks_by(key => key) {
    share = F64(run.size) / F64(keys.size)
    nats -= share * share.ln()
  }

  nats / F64(2).ln()
}

expect entropy_of([7, 1, 7, 2]).is_near(1.5, 1e-15)
