// Has the program judge a reshuffle, and gives its answers in the terms of reshuffles.tests.
import random
import ./causes { Comparison }
import ./changes { Change, Changes }
import ./reshuffles { Fault, Shelf, Step }

pub type Verdict = carried_over(from: Fault) | blamed_on(List<Step>)

pub data Reshuffle {
  before: Shelf,
  after: Shelf,
  was_at: List<Size?>,  // for each present lesson, where the program says that it was
  stayed: List<Int>,    // the ids of the lessons that it says have kept their places
  old_faults: List<Fault>,
  verdicts: List<(Fault, Verdict)>,  // one for each present finding
}

pub fn Reshuffle.of(before: Shelf, after: Shelf) -> Reshuffle {
  (earlier, later) = (before.review(), after.review())
  changes = Changes.between(earlier, later)
  comparison = Comparison.of(earlier, later, changes)
  old_faults = earlier.findings.map(finding => before.fault(finding))
  verdicts = later.findings.map(finding => {
    verdict: Verdict = match comparison.origin(finding) {
      :carried_over(index) => :carried_over(old_faults[index])
      :caused_by(causes) => :blamed_on(causes.map(change => step_of(change, before, after)))
    }

    (after.fault(finding), verdict)
  })

  stayed = after.cards
    .map(card => card.id)
    .filter(id => after.position(id) is some(at) and changes.stayed[at])
  Reshuffle { before, after, was_at: changes.was_at, stayed, old_faults, verdicts }
}

pub fn Reshuffle.random(edit rng: random.Rng) -> Reshuffle {
  shelf = Shelf.random(edit rng)
  Reshuffle.of(shelf, shelf.reshuffled(edit rng))
}

fn step_of(change: Change, before: Shelf, after: Shelf) -> Step {
  match change {
    :added(at) => :added(after.cards[at].id)
    :removed(was) => :removed(before.cards[was].id)
    :edited(at) => :edited(after.cards[at].id)
    :moved(at) => :moved(after.cards[at].id)
    :list_edited => :list_edited
    :known_edited => :known_edited
  }
}
