// What the watcher keeps between runs: the last lessons that it judged, and the findings' causes.
// Findings aren't kept, so nothing here can make them differ from a fresh scan's.
import bytes { Bytes }
import crc
import ./gaps { Thresholds }
import ./history { Cause, History }
import ./review { Finding, Review }
import ./snapshot { Snapshot }

pub const file_name = ".words-memory"

data Memory { snapshot: Snapshot, round: Int, causes: List<(FindingName, Cause)> }

Memory is Bytes { is_saved = true }

// This names the same finding even if the next run has another --gap.
data FindingName { is_gap: Bool, lesson: Size, forms: List<Text> }

fn name_of(finding: Finding) -> FindingName {
  match finding {
    :premature(early) => FindingName { is_gap: false, lesson: early.lesson, forms: [early.form] }
    :gap(gap) => FindingName { is_gap: true, lesson: gap.stretch.last_seen, forms: gap.word }
  }
}

pub fn encode(latest: History) -> List<u8> {
  history = latest.baseline()
  var causes = List<(FindingName, Cause)>()
  for at, finding in history.review.findings {
    if history.causes[at] is some(cause) { causes.push((name_of(finding), cause)) }
  }

  var encoded =
    bytes.encode(Memory { snapshot: history.review.snapshot, round: history.round, causes })
  encoded.put_be32(crc.crc32(0, encoded))
  encoded
}

// Returns none if the bytes have been damaged.
pub fn decode(encoded: [u8], thresholds: Thresholds) -> History? {
  checksum = try encoded.be32(encoded.size - 4)
  body = encoded[..encoded.size - 4]
  if checksum != crc.crc32(0, body) { return none }
  Memory { snapshot, round, causes } = try bytes.try_decode<Memory>(body)
  by_name = Map.of_pairs(causes)
  History.resume(Review.of(snapshot, thresholds), round, finding => by_name.get(name_of(finding)))
}

// A watcher that's restarted while there are no lessons finds what was saved before they went.
pub proof fn spell_is_not_saved(history: History, empty: Snapshot, time: Str) {
  require history.review.lessons.size > 0 and empty.lessons.size == 0

  claim if history.next(empty, time) returns during and encode(history) returns saved {
    encode(during) == saved
  }
}
