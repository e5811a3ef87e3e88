import codec
import ./samples { reviewed }

fn gap(longest_gap: Size) -> Thresholds { Thresholds { longest_gap } }

fn sample() -> History {
  before = reviewed(["1/a=teach: a, b\nx", "1/b=a b", "1/c=b", "1/d=a"], longest_gap: 1)
  after = reviewed(["1/a=teach: a, b\nx y", "1/b=", "1/c=b", "1/d=a"], longest_gap: 1)
  History.begin(before).next(after.snapshot, "Monday")
}

test "a history reads back the same" {
  expect sample().causes.map(cause => cause is not none) == [false, true, true]
  expect decode(encode(sample()), gap(1)) is some(history) and history == sample()
}

test "causes stay with their findings when the longest gap changes" {
  history = decode(encode(sample()), gap(0)) else panic("it's whole")
  expect history.causes == sample().causes + [none, none]
}

test "damage anywhere is noticed" {
  whole = encode(sample())
  for at in 0..whole.size {
    var damaged = copy whole
    damaged[at] ^= 1
    expect decode(damaged, gap(1)) is none and decode(whole[..at], gap(1)) is none
  }
}

// The program saved this before it had excuses, after "1/b.txt" was edited from "a" to "Meli x".
const saved_before_excuses = """
  839c262ea130ad636283fc0a1de911f30061444d656c69018330add8c663ec0150323032372d30312d30392031333a31
  305422312f622e7478742220776173206564697465646283fc0a1de911f300614178018330add8c663ec015032303237
  2d30312d30392031333a31305422312f622e7478742220776173206564697465646283fc0a1de911f301624161416200
  8330add8c663ec0150323032372d30312d30392031333a31305422312f622e74787422207761732065646974656485f2
  105517df53846d90e545612c20620a6149706c616e2e646f6378a2030507b1c9d8f31a9a639847312f612e7478744974
  656163683a20610a1a9b639847312f622e747874474d656c6920780a61413160019b35dfbb
  """

test "causes that were saved before there were excuses are kept" {
  encoded = codec.from_hex(saved_before_excuses.replace("\n", "")) else panic("it's hex")
  history = decode(encoded, gap(0)) else panic("it's whole")
  cause = Cause { round: 1, time: "2027-01-09 13:10", changes: `"1/b.txt" was edited` }
  expect history.causes == [cause, cause, cause]
  expect history.review.snapshot.left_out == ["plan.docx"]
}
