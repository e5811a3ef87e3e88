// The present findings, each with the cause that it had when it first appeared.
import ./causes { Comparison }
import ./changes { Changes }
import ./narration { Narrator }
import ./review { Finding, Review }
import ./snapshot { Snapshot }

pub data Cause { round: Int, time: Text, changes: Text }

pub type History {
  pub readonly review: Review,
  pub readonly round: Int,  // how many times the curriculum has been seen to change
  // One for each finding. It's none for a finding that was there before any change was seen.
  pub readonly causes: List<Cause?>,
}
  claim @causes.size == @review.findings.size

pub fn History.begin(take review: Review) -> History { History.resume(review, 0, _ => none) }

pub fn History.resume(take review: Review, round: Int, cause_of: fn(Finding) -> Cause?) -> History {
  History { causes: review.findings.map(finding => cause_of(finding)), review, round }
}

pub fn History.next(self, take snapshot: Snapshot, time: Str) -> History {
  // The past only supplies causes. The findings are those of a fresh scan.
  claim identical(result.review, Review.of(old snapshot, @review.longest_gap))

  // Saving a file unchanged doesn't make the latest findings old ones.
  round = if snapshot.looks_like(@review.snapshot) { @round } else { @round + 1 }
  review = Review.of(snapshot, @review.longest_gap)
  changes = Changes.between(@review, review)
  comparison = Comparison.of(@review, review, changes)
  narrator = Narrator.of(@review, review, changes)
  causes = review.findings.map(finding => match comparison.origin(finding) {
    :carried_over(index) => @causes[index]
    :caused_by(found) => some(Cause { round, time, changes: narrator.tell(found) })
  })

  History { review, round, causes }
}

pub fn History.is_new(self, cause: Cause?) -> Bool { cause?.round == @round }

// A reading without lessons leaves no trace on what comes after it. Since `later` may have none
// either, this covers a spell of any length.
pub proof fn spell_leaves_no_trace(
  history: History,
  empty: Snapshot,
  then: Str,
  later: Snapshot,
  now: Str,
) {
  require history.review.lessons.size > 0 and empty.lessons.size == 0

  claim identical(history.next(empty, then).next(later, now), history.next(later, now))
}
