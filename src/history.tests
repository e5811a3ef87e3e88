import random
import ./memory
import ./reshuffles { Shelf, continues }
import ./samples { random_lines, reviewed }
import ./snapshot { Unread }

// Gives the cause of each finding after the curriculum has been in each of these states.
fn told(states: [List<Str>]) -> List<Text> {
  var history = History.begin(reviewed(states[0]))
  for at in 1..states.size {
    history = history.next(reviewed(states[at]).snapshot, "day {at}")
  }

  history.causes.map(cause => match cause {
    some(given) => "{if history.is_new(cause) { "new" } else { given.time }}: {given.changes}"
    none => "unknown"
  })
}

test "a finding keeps its cause until it's mended" {
  start: List<Str> = ["1/a=teach: a", "1/b=a x"]
  moved: List<Str> = ["1/b=a x", "2/a=teach: a"]
  expect told([start, moved]) == [`new: "1/a" was moved to "2/a"`, "unknown"]
  expect told([start, moved, moved]) == told([start, moved])
  expect told([start, moved, ["1/b=a y", "2/a=teach: a"]])
    == [`day 1: "1/a" was moved to "2/a"`, `new: "1/b" was edited`]
  expect told([start, moved, start, ["1/b=a"]]) == [`new: "1/a" was taken out`]
}

test "words that share a form each keep their own cause" {
  states: List<List<Str>> = [["1/a=teach: a", "1/b=b", "1/c=a"], ["1/a=teach: a", "1/b=", "1/c=a"]]
  list = "a, c\na, b"
  before = reviewed(states[0], list: list, longest_gap: 0)
  history = History.begin(before).next(reviewed(states[1], list: list).snapshot, "")
  expect history.causes.map(cause => cause?.changes) == [none, `"1/b" was edited`]
  expect history.next(history.review.snapshot, "").causes == history.causes
}

test "what happens to a whole unit is one change" {
  start: List<Str> = ["1/a=teach: a", "1/b=teach: a.", "2/c=a"]
  expect told([start, ["2/c=a", "3/a=teach: a", "3/b=teach: a."]])
    == [`new: the lessons in "1" were moved to "3"`]
  expect told([start, ["2/c=a"]]) == [`new: the lessons in "1" were taken out`]
  expect told([start, start + ["3/d=x", "3/e="]]) == [`new: the lessons in "3" were added`]
}

test "a unit isn't said to have moved unless all of it did, and nothing else" {
  start: List<Str> = ["1/a=teach: a", "1/b=#1", "1/c=#2", "2/c=a"]
  told_singly: List<Text> = [`new: "1/a" was moved to "3/a"`]
  expect told([start, ["1/c=#2", "2/c=a", "3/a=teach: a", "3/b=#1"]]) == told_singly
  expect told([start, ["2/c=a", "3/a=teach: a", "3/b=#1", "3/c=#2", "3/d=#3"]]) == told_singly

  // Nor is it said to have moved to where it was.
  small_first: List<Str> = ["1/a=teach: a", "1/b=#1", "2/c=a", "2/d=#2", "2/e=#3"]
  expect told([small_first, ["0/c=a", "0/d=#2", "0/e=#3", "1/x=teach: a", "1/y=#1"]])
    == [`new: "1/a" was moved to "1/x"`]
}

test "a change is named once, however many teachers it concerns" {
  start: List<Str> = ["1/a=teach: a", "1/b=teach: a.", "1/c=teach: a!", "1/d=a"]
  expect told([start, ["0/d=a", "1/a=teach: a", "1/b=#", "1/c=teach: a!"]])
    == [`new: "1/d" was moved to "0/d", and "1/b" was edited`]
}

test "only the first few of many causes are named" {
  start: List<Str> = ["1/a=teach: a", "2/a=teach: a", "3/a=teach: a", "4/a=teach: a", "5/b=a"]
  expect told([start, ["5/b=a"]]) == [
    `new: "1/a" was taken out, and "2/a" was taken out, and "3/a" was taken out, and 1 other change helped`,
  ]
}

test "a lesson that can't be read isn't said to have been edited" {
  history = History.begin(reviewed(["1/a=teach: a", "1/b=a"]))
  var damaged = copy history.review.snapshot
  damaged.lessons[0].text = none
  damaged.unread.push(Unread { path: "1/a", reason: "access is denied" })
  expect history.next(damaged, "").causes[0]?.changes == `"1/a" can no longer be read`
}

test "a unit that can't be read isn't said to have been taken out" {
  history = History.begin(reviewed(["1/a=teach: a", "2/b=a"]))
  var locked = copy history.review.snapshot
  locked.lessons.remove(0)
  locked.unread.push(Unread { path: "1", reason: "access is denied" })
  expect history.next(locked, "").causes[0]?.changes == `"1" can no longer be read`
}

test "a list that has gone is said to have been taken out" {
  history = History.begin(reviewed(["1/a=teach: a", "1/b=b"], list: "a, b"))
  unlisted = Snapshot { ..history.review.snapshot, word_list: none }
  expect history.next(unlisted, "").causes[0]?.changes == `"word-forms.txt" was taken out`
}

test "a word that's no longer known is new, and its cause says what became of the file" {
  history = History.begin(reviewed(["1/a=Meli"], list: "ᎺᎵ, Meli", known: "ᎺᎵ"))
  start = history.review.snapshot
  unread = [Unread { path: "known-words.txt", reason: "access is denied" }]
  (changed, expected) = each(
    (Snapshot { ..start, known_words: "" }, `"known-words.txt" was edited`),
    (Snapshot { ..start, known_words: none }, `"known-words.txt" was taken out`),
    (Snapshot { ..start, known_words: none, unread }, `"known-words.txt" can no longer be read`),
    (Snapshot { ..start, word_list: "" }, `"word-forms.txt" was edited`),
    (
      Snapshot { ..start, word_list: "", known_words: "" },
      `"known-words.txt" was edited, and "word-forms.txt" was edited`,
    ),
  )
  expect history.next(changed, "now").causes == [Cause { round: 1, time: "now", changes: expected }]
}

test "over many reshuffles and restarts, each finding keeps its own cause" (seed: u64) {
  var rng = random.new(seed)
  var shelf = Shelf.random(edit rng)
  var history = History.begin(shelf.review())
  var latest = copy history  // `shelf` and `history` are the last that had lessons, if any has.
  for day in 1..=8 {
    next = if rng.below(4) == 0 {
      Shelf { ..shelf, cards: [], lines: random_lines(edit rng) }
    } else {
      shelf.reshuffled(edit rng)
    }

    recalled =
      memory.decode(memory.encode(latest), latest.review.thresholds) else panic("it's whole")
    later =
      (if rng.below(2) == 0 { recalled } else { latest }).next(next.review().snapshot, "day {day}")
    for at, finding in later.review.findings {
      var old_causes = List<Cause?>()
      for was, earlier in history.review.findings {
        if continues(shelf, next, shelf.fault(earlier), next.fault(finding)) {
          old_causes.push(history.causes[was])
        }
      }

      cause = later.causes[at]
      if old_causes.is_empty() {
        expect later.is_new(cause) and cause?.time == "day {day}" and cause?.changes != ""
      } else {
        expect old_causes.has(cause)
        expect not later.is_new(cause) or later.review.snapshot == history.review.snapshot
      }
    }

    latest = later
    if not next.cards.is_empty() or shelf.cards.is_empty() { (shelf, history) = (next, later) }
  }
}
