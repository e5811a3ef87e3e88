// The present findings, each with the cause that it had when it first appeared.
import ./causes { Comparison }
import ./changes { Changes }
import ./narration { Narrator }
import ./review { Finding, Review }
import ./snapshot { Snapshot }

pub data Cause { round: Int, time: Text, changes: Text }

pub type History {
  pub readonly review: Review,
  pub readonly round: Int,  // how many times the curriculum has been seen to change
  // One for each finding. It's none for a finding that was there before any change was seen.
  pub readonly causes: List<Cause?>,
  // While the lessons are away, as when a shared disk drops out, the history from before they went.
  set_aside: Frozen<History>? = none,
}
  claim @causes.size == @review.findings.size
  claim if @set_aside is some(earlier) {
    @review.lessons.size == 0 and earlier.review.thresholds == @review.thresholds
  }

pub fn History.begin(take review: Review) -> History { History.resume(review, 0, _ => none) }

pub fn History.resume(take review: Review, round: Int, cause_of: fn(Finding) -> Cause?) -> History {
  History { causes: review.findings.map(finding => cause_of(finding)), review, round }
}

// Returns what the next lessons will be compared with: the last history that had any, or else this.
pub fn History.baseline(self) -> read History {
  if @set_aside is some(earlier) { earlier.value } else { self }
}

pub fn History.next(self, take snapshot: Snapshot, time: Str) -> History {
  // The past only supplies causes. The findings are those of a fresh scan.
  claim identical(result.review, Review.of(old snapshot, @review.thresholds))

  @baseline().changed_to(snapshot, time)
}

fn History.changed_to(self, take snapshot: Snapshot, time: Str) -> History {
  if snapshot.lessons.is_empty() and not @review.lessons.is_empty() {
    review = Review.of(snapshot, @review.thresholds)
    return History { ..History.begin(review), set_aside: Frozen.of(self) }
  }

  // Saving a file unchanged doesn't make the latest findings old ones.
  round = if snapshot.looks_like(@review.snapshot) { @round } else { @round + 1 }
  review = Review.of(snapshot, @review.thresholds)
  changes = Changes.between(@review, review)
  comparison = Comparison.of(@review, review, changes)
  narrator = Narrator.of(@review, review, changes)
  causes = review.findings.map(finding => match comparison.origin(finding) {
    :carried_over(index) => @causes[index]
    :caused_by(found) => some(Cause { round, time, changes: narrator.tell(found) })
  })

  History { review, round, causes }
}

pub fn History.is_new(self, cause: Cause?) -> Bool { cause?.round == @round }

// A reading without lessons leaves no trace on what comes after it. Since `later` may have none
// either, this covers a spell of any length.
pub proof fn spell_leaves_no_trace(
  history: History,
  empty: Snapshot,
  then: Str,
  later: Snapshot,
  now: Str,
) {
  require history.review.lessons.size > 0 and empty.lessons.size == 0

  claim if history.next(empty, then) returns during and history.next(later, now) returns expected {
    identical(during.next(later, now), expected)
  }
}
