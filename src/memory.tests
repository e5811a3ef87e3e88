import ./samples { reviewed }

fn sample() -> History {
  before = reviewed(["1/a=teach: a, b\nx", "1/b=a b", "1/c=b", "1/d=a"], "", 1)
  after = reviewed(["1/a=teach: a, b\nx y", "1/b=", "1/c=b", "1/d=a"], "", 1)
  History.begin(before).next(after.snapshot, "Monday")
}

test "a history reads back the same" {
  expect sample().causes.map(cause => cause is not none) == [false, true, true]
  expect decode(encode(sample()), 1) is some(history) and history == sample()
}

test "causes stay with their findings when the longest gap changes" {
  history = decode(encode(sample()), 0) else panic("it's whole")
  expect history.causes == sample().causes + [none, none]
}

test "damage anywhere is noticed" {
  whole = encode(sample())
  for at in 0..whole.size {
    var damaged = copy whole
    damaged[at] ^= 1
    expect decode(damaged, 1) is none and decode(whole[..at], 1) is none
  }
}
