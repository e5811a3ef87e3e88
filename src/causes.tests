import random
import ./gaps { LessonCount }
import ./reshuffles { Card, Shelf, Step, continues }
import ./samples { Draft, reviewed }
import ./verdicts { Reshuffle }

// Gives the origin of each finding, with a gap of more than two lessons counting as long.
fn explained(
  before: [Str],
  after: [Str],
  old_list: Str = "",
  list: Str = "",
  learned: LessonCount? = none,
) -> Text {
  earlier = reviewed(before, list: old_list, longest_gap: 2, learned: learned)
  later = reviewed(after, list: list, longest_gap: 2, learned: learned)
  changes = Changes.between(earlier, later)
  comparison = Comparison.of(earlier, later, changes)
  later.findings
    .map(finding => match comparison.origin(finding) {
      :carried_over(_) => "old"
      :caused_by(causes) => causes
        .map(change => match change {
          :added(at) => "added {later.lessons[at].path}"
          :removed(was) => "removed {earlier.lessons[was].path}"
          :edited(at) => "edited {later.lessons[at].path}"
          :moved(at) => "moved {later.lessons[at].path}"
          :list_edited => "list"
          :known_edited => "known"
        })
        .join(" and ")
    })
    .join("; ")
}

test "each way of making a word premature is named" {
  start = ["1/b=teach: a", "1/d=a"]
  expect explained(start, ["1/d=a", "1/e=teach: a"]) == "moved 1/e"
  expect explained(start, ["1/a=a", "1/b=teach: a"]) == "moved 1/a"
  expect explained(start, ["1/d=a"]) == "removed 1/b"
  expect explained(start, ["1/b=a", "1/d=a"]) == "edited 1/b; edited 1/b"
  expect explained(start, ["1/b=teach: a", "1/d=a x"]) == "edited 1/d"
  expect explained(start, ["1/a=a!", "1/b=teach: a", "1/d=a"]) == "added 1/a"
  expect explained(
    ["1/b=teach: a", "1/d=b"],
    ["1/b=teach: a", "1/d=b"],
    old_list: "a, b",
    list: "a",
  ) == "list"
}

test "of several changes at once, each finding gets its own" {
  before = ["1/a=teach: a", "1/b=teach: b", "1/c=a b"]
  after = ["1/b=teach: b\n# a note", "1/c=a b c", "1/d=teach: a"]
  expect explained(before, after, old_list: "", list: "y, z") == "moved 1/d; edited 1/c"
}

test "two changes that it took together are both named" {
  expect explained(["1/a=teach: a", "1/b=teach: a.", "1/c=a"], ["1/c=a", "1/d=teach: a."])
    == "removed 1/a and moved 1/d"
  expect explained(["1/a=teach: a", "1/b=#"], ["1/b=#", "1/c=a"]) == "added 1/c and removed 1/a"
}

test "a move that did no harm isn't blamed along with one that did" {
  start = ["1/b=teach: a", "1/d=a", "1/f=#1", "1/h=#2"]
  expect explained(start, ["1/f=#1", "1/g=a", "1/h=#2", "1/i=teach: a"]) == "moved 1/i"
  expect explained(["1/0=#1", "1/9=#2"] + start[..2], ["1/-=a", "1/0=#1", "1/5=teach: a", "1/9=#2"])
    == "moved 1/-"
}

test "a lesson that was renumbered to make room isn't blamed for one that was dragged past it" {
  expect explained(["1/2 wolf=teach: a", "2/3 night=a"], ["2/2 night=a", "2/3 wolf=teach: a"])
    == "moved 2/3 wolf"
}

test "a teacher isn't blamed for an edit after which it still teaches the form" {
  both = "a, b\na, c"
  expect explained(
    ["1/b=teach: b\nc", "1/d=a"],
    ["1/a=a", "1/b=teach: c\nb"],
    old_list: both,
    list: both,
  ) == "moved 1/a; edited 1/b"
}

test "respelling a word in its lesson and in the list blames both" {
  before: List<Str> = ["1/b=teach: gitli", "1/d=gitli"]
  after: List<Str> = ["1/b=teach: gihli", "1/d=gitli"]
  expect explained(before, after, old_list: "gitli, gihli", list: "gihli") == "edited 1/b and list"
}

test "a finding isn't new because its lesson was renamed or edited" {
  expect explained(["1/a@1=x y"], ["2/b@1=\n\ny x z"]) == "old; old; edited 2/b"
}

test "a use that's no longer previewed is blamed on its lesson, the list or both" {
  start = ["1/a=preview: a\nb"]
  expect explained(start, ["1/a=b"], old_list: "a, b", list: "a, b") == "edited 1/a"
  expect explained(start, start, old_list: "a, b", list: "") == "list"
  expect explained(["1/a=preview: b\nb"], start, old_list: "a, b", list: "")
    == "edited 1/a and list"

  // The edit alone would have left these excused or taught.
  expect explained(start, ["1/a=teach: a\nb"], old_list: "a, b", list: "") == "edited 1/a and list"
  expect explained(["1/a=teach: a\nb"], start, old_list: "a, b", list: "") == "edited 1/a and list"
}

const steady: List<Str> = ["1/b=teach: a", "1/d=#1", "1/f=a", "1/h=#2", "1/j=#3", "1/l=a."]

test "each way of opening a gap is named" {
  expect explained(steady, steady[..2] + steady[3..]) == "removed 1/f"
  expect explained(steady, steady[..2] + ["1/f=#"] + steady[3..]) == "edited 1/f"
  expect explained(steady, steady[..2] + steady[3..] + ["1/z=a"]) == "moved 1/z"
  expect explained(steady, steady[..4] + ["1/i=#4"] + steady[4..]) == "added 1/i"
  expect explained(steady, steady[..1] + steady[2..4] + ["1/i=#1"] + steady[4..]) == "moved 1/i"
  expect explained(steady, ["1/b=teach: a x"] + steady[1..]) == "edited 1/b"

  linked = steady[..2] + ["1/f=teach: b"] + steady[3..]
  expect explained(linked, linked, old_list: "a, b", list: "") == "list; list"
}

test "a gap isn't blamed on changes that it didn't need" {
  after = steady[..2] + ["1/e=#4"] + steady[3..]
  expect explained(steady, after, old_list: "a", list: "a, unused") == "removed 1/f"
}

test "a gap isn't blamed on a second teacher that made no difference" {
  start = ["1/a=#1", "1/c=#2", "1/d=teach: a", "1/e=#3", "1/f=#4"]
  expect explained(start, ["1/a=teach: a #1", "1/b=teach: a"] + start[1..2] + start[3..])
    == "moved 1/b"
}

test "a lesson that was both moved and made to teach the word is blamed for both" {
  start = ["1/b=a", "1/c=#1", "1/d=#2", "1/e=#3", "1/f=a!", "1/g@1=a."]
  expect explained(start, ["1/a@1=teach: a"] + start[..5]) == "edited 1/a and moved 1/a"
}

test "lessons put into an old gap are blamed if they're why it's a new one" {
  long = ["1/a=teach: a", "1/b=#1", "1/c=#2", "1/d=#3", "1/e=a", "1/f=a."]
  expect explained(long, long[..4] + ["1/dd=#4", "1/f=a."]) == "removed 1/e and added 1/dd"
}

test "a gap inside a unit that was moved is blamed on the lesson that was taken out of it" {
  after = ["2/z=#", "3/b=teach: a", "3/d=#1", "3/h=#2", "3/j=#3", "3/l=a."]
  expect explained(steady + ["2/z=#"], after) == "removed 1/f"
}

test "a gap that grows or shrinks isn't new, but one that loses an end is" {
  long = ["1/a=teach: a", "1/b=#1", "1/c=#2", "1/d=#3", "1/e=#4", "1/f=a"]
  expect explained(long, long[..5] + ["1/ee=#5", "1/f=a"]) == "old"
  expect explained(long, long[..4] + ["1/e=a!", "1/f=a"]) == "old"
  expect explained(long, long[..5] + ["1/f=#5"]) == "edited 1/f"
}

test "a word doesn't take over the gap of another that shares a form with it" {
  both = "a, b\na, c"
  start = ["1/a=teach: a", "1/b=#1", "1/c=c", "1/d=#2", "1/e=a"]
  without = start[..2] + ["1/c=#3"] + start[3..]
  expect explained(start, without, old_list: both, list: both) == "old; edited 1/c"
  expect explained(without, without, old_list: "a, b", list: both) == "old; list"
  expect explained(without, without, old_list: both, list: "c, a\nb, a, d") == "old; old"
}

const resting: List<Str> = ["1/b=teach: a", "1/d=#1", "1/f=retire: a", "1/h=#2", "1/j=#3", "1/l=#4"]

test "each way of ending a rest is named" {
  expect explained(resting, resting) == ""
  expect explained(resting, resting[..2] + resting[3..]) == "removed 1/f"
  expect explained(resting, resting[..2] + ["1/f=#"] + resting[3..]) == "edited 1/f"
  expect explained(resting, ["1/a=retire: a"] + resting[..2] + resting[3..]) == "moved 1/a"
  expect explained(resting, resting[..2] + resting[3..] + ["1/z=retire: a"]) == "moved 1/z"
  expect explained(resting, resting[..2] + ["1/e=#5"] + resting[2..]) == "added 1/e"
  expect explained(resting, resting[..2] + ["1/e=#4"] + resting[2..5]) == "moved 1/e"
  expect explained(resting, resting[..3] + ["1/g=teach: a!"] + resting[3..]) == "added 1/g"
  expect explained(resting, resting[1..3] + ["1/g=teach: a"] + resting[3..]) == "moved 1/g"

  linked = resting[..2] + ["1/f=retire: b"] + resting[3..]
  expect explained(linked, linked, old_list: "a, b", list: "") == "list"
  expect explained(resting, linked, old_list: "a, b", list: "") == "list and edited 1/f"
}

test "a lesson that makes an excused gap longer isn't blamed for ending the rest" {
  expect explained(
    resting,
    resting[..2] + ["1/f=#", "1/g=#5"] + resting[3..],
    old_list: "",
    list: "x, y",
  ) == "edited 1/f"
  expect explained(resting, resting[..2] + resting[3..] + ["1/m=#5", "1/z=retire: a"])
    == "moved 1/z"
}

test "a first teacher that's taken out isn't blamed for the rest that it began" {
  before = ["1/a=teach: a\nretire: a", "1/b=#0", "1/c=a"] + resting[3..]
  expect explained(before, ["1/b=#0", "1/c=teach: a"] + resting[3..]) == "edited 1/c"
}

test "of two lessons that retire a word, one isn't blamed for swapping with the other" {
  before = resting[..3] + ["1/g=retire: a."] + resting[3..]
  after = resting[..2] + ["1/e=#5", "1/g=retire: a.", "1/gg=retire: a"] + resting[3..]
  expect explained(before, after) == "added 1/e"
}

test "a rest that's ended in a unit that was moved is blamed on the lesson that was taken out" {
  after = ["2/z=#", "3/b=teach: a", "3/d=#1", "3/h=#2", "3/j=#3", "3/l=#4"]
  expect explained(resting + ["2/z=#"], after) == "removed 1/f"
}

test "a lesson that has gone isn't blamed if it would have retired the word too late" {
  after = resting[..1] + ["1/c=#5"] + resting[1..2] + resting[3..4]
  expect explained(resting[..4], after) == "added 1/c"
  expect explained(resting[..4], ["1/a=retire: a"] + after) == "added 1/c"
}

test "a new teacher and a lesson that was moved ahead of it are both blamed for ending a rest" {
  after = resting[..1] + ["1/b1=retire: a", "1/b2=teach: a!"] + resting[1..2] + resting[3..]
  expect explained(resting, after) == "added 1/b2 and moved 1/b1"

  // Here it was ahead of the new teacher already.
  later =
    ["1/a=retire: a"] + resting[..2] + ["1/h=#2", "1/i=teach: a!", "1/j=#3", "1/l=#4", "1/m=#5"]
  expect explained(resting + ["1/m=#5"], later) == "added 1/i"

  // And here it has come ahead of the old teacher too.
  expect explained(resting, ["1/a=retire: a"] + resting[..1] + after[2..]) == "moved 1/a"
}

test "a new gap that would have been excused is blamed on what ended the rest too" {
  before = resting[..3] + ["1/g=a"] + resting[3..5]
  expect explained(before, resting[..2] + resting[3..5]) == "removed 1/g and removed 1/f"
}

test "a gap that loses its excuse is new, even if its lessons come from one that was reported" {
  later = ["1/m=teach: a!", "1/n=#5", "1/o=#6", "1/p=#7", "1/q=#8", "1/r=#9", "1/s=#10"]
  before = resting[..4] + later
  after = resting[..2] + ["1/e1=#8", "1/e2=#9", "1/e3=#10"] + resting[2..4] + later[..4]
  expect explained(before, after) == "moved 1/e1 and moved 1/e2 and moved 1/e3; old"
}

const learning: List<Str> = ["1/b=teach: a", "1/d=a", "1/f=a.", "1/h=#1", "1/j=#2", "1/l=#3"]

test "each way of undoing a word's being learned is named" {
  expect explained(learning, learning, learned: 3) == ""
  for (after, expected) in [
    (learning[..1] + learning[2..], "removed 1/d"),
    (learning[..1] + ["1/d=#"] + learning[2..], "edited 1/d"),
    (learning[..1] + ["1/d=teach: a #"] + learning[2..], "edited 1/d"),
    (learning[..1] + learning[2..] + ["1/z=a"], "moved 1/z"),
    (learning[..2] + ["1/e=teach: a!"] + learning[2..], "added 1/e"),
    (learning[..2] + learning[3..], "removed 1/f"),
  ] {
    expect explained(learning, after, learned: 3) == expected
  }

  linked = learning[..1] + ["1/d=b"] + learning[2..]
  expect explained(linked, linked, old_list: "a, b", list: "", learned: 3) == "list; list"
}

test "a lesson that the word could spare isn't blamed along with the one that starts it afresh" {
  after = learning[..1] + ["1/f=teach: a."] + learning[3..]
  expect explained(learning, after, learned: 2) == "edited 1/f"
}

// Returns the causes of each new finding.
fn blamed(before: Shelf, after: Shelf) -> List<List<Step>> {
  Reshuffle.of(before, after).verdicts.filter_map(((_, verdict)) => match verdict {
    :carried_over(_) => none
    :blamed_on(steps) => some(steps)
  })
}

test "every new finding is blamed on something, and only on what was really done" (seed: u64) {
  var rng = random.new(seed)
  for _ in 0..10 {
    before = Shelf.random_confusing(edit rng)
    var after = copy before
    var done = after.change_files(most: 5, edit rng)

    // A lesson that's moved and wholly rewritten at once is fairly told as one out and another in.
    for step in copy done {
      if step is :moved(id) and done.has(:edited(id)) { done += [:removed(id), :added(id)] }
    }

    // Putting another lesson at a lesson's path is just what many editors do to save it.
    for card in after.cards {
      if before.cards.any(was => was.name == card.name and was.id != card.id) {
        done.push(:edited(card.id))
      }
    }

    // If the other has the same forms too, the lesson that it displaced is taken for a copy.
    (earlier, later) = (before.review(), after.review())
    for was, lesson in earlier.lessons {
      id = before.cards[was].id
      if later.lessons.any(now => now.path == lesson.path and now.has_forms_of(lesson))
          and done.has(:moved(id)) {
        done.push(:added(id))
      }
    }

    for causes in blamed(before, after) {
      expect not causes.is_empty() and causes.all(cause => done.has(cause))
    }
  }
}

test "a lesson without the word isn't blamed for making it premature" (seed: u64) {
  var rng = random.new(seed)
  for _ in 0..10 {
    var shelf = Shelf { ..Shelf.random_confusing(edit rng), longest_gap: 100 }
    bystander = Card {
      id: -1,
      name: -1,
      draft: Draft { taught: ["z"], practiced: [], reviewed: [] },
    }

    before = Shelf { ..shelf, cards: [bystander] + shelf.cards }
    _ = shelf.change_files(most: 5, edit rng)
    shelf.cards.push(Card { ..bystander, name: 1000 })
    expect blamed(before, shelf).all(causes => not causes.has(:moved(bystander.id)))
  }
}

test "a new finding has a cause even if every lesson is renumbered" (seed: u64) {
  var rng = random.new(seed)
  for _ in 0..10 {
    before = Shelf.random_confusing(edit rng)
    expect blamed(before, before.renumbered()).is_empty()
    var after = copy before
    _ = after.change_files(most: 11, edit rng)
    expect blamed(before, after.renumbered()).all(causes => not causes.is_empty())
  }
}

test "a finding is carried over just when it was there before, and from its own earlier self" (
  seed: u64,
) {
  var rng = random.new(seed)
  for _ in 0..5 {
    reshuffle = Reshuffle.random(edit rng)
    (before, after) = (reshuffle.before, reshuffle.after)
    expect reshuffle.was_at == after.cards.map(card => before.position(card.id))

    for (fault, verdict) in reshuffle.verdicts {
      sources = reshuffle.old_faults.filter(earlier => continues(before, after, earlier, fault))
      match verdict {
        :carried_over(source) => {
          expect sources.has(source)
          expect source == fault or not sources.has(fault)
        }
        :blamed_on(_) => { expect sources.is_empty() }
      }
    }
  }
}
