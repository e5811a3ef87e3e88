import ./samples { reviewed }

// Gives each present lesson's earlier position, with a ! if it was moved, or + for a new one.
fn traced(before: [Str], after: [Str]) -> Text {
  changes = Changes.between(reviewed(before), reviewed(after))
  List
    .filled_by(after.size, at => match changes.was_at[at] {
      some(was) => if changes.stayed[at] { "{was}" } else { "{was}!" }
      none => "+"
    })
    .join(" ")
}

test "a lesson that's dragged past the others is the one that moved" {
  expect traced(["1/1=a", "1/2=b"], ["1/2=b", "2/1=a"]) == "1 0!"
  expect traced(["1/1=a", "1/2=b", "2/1=c"], ["2/1=c", "3/1=a", "3/2=b"]) == "2 0! 1!"
}

test "renumbering moves nothing" {
  four = ["1/1=a", "1/2=b", "1/3=c", "1/4=d"]
  expect traced(four, ["1/1=new", "1/2=a", "1/3=b", "1/4=c", "1/5=d"]) == "+ 0 1 2 3"
  expect traced(four, ["1/1=b", "1/2=c", "1/3=d", "1/4=a"]) == "1 2 3 0!"
  expect traced(four, ["1/1=d", "1/2=a", "1/3=b", "1/4=c"]) == "3! 0 1 2"
}

test "when one lesson is dragged to another unit and all are renumbered, no other has moved" {
  units = [1, 1, 2, 2, 3]
  (from, to, unit) = (each(0..5), each(0..5), each(1..=3))
  before = List.filled_by(5, id => (units[id], id))
  var after = copy before
  after.remove(from)
  after.insert(to, (unit, from))
  if unit == units[from] or not after.map(lesson => lesson.0).is_sorted() { return }

  changes = Changes.between(reviewed(numbered(before)), reviewed(numbered(after)))
  expect changes.stayed == List.filled_by(5, at => at != to or to == from)
}

// Returns the files for lessons that are given by their units and ids.
fn numbered(lessons: [(Int, Int)]) -> List<Text> {
  List.filled_by(lessons.size, at => "{lessons[at].0}/{at} story{lessons[at].1}=#{lessons[at].1}")
}

test "a lesson is followed through an edit, a move or both" {
  expect traced(["1/x@1=a b"], ["1/x@2=c d"]) == "0"
  expect traced(["1/x@1=a b"], ["2/y@2=a b"]) == "0"
  expect traced(["1/x@1=a b"], ["2/y@1=a b c"]) == "0"
  expect traced(["1/1 wolf@1=a b"], ["2/7 wolf@2=a b c"]) == "0"
}

test "an inode that's used again doesn't make two lessons one" {
  expect traced(["1/x@1=a b"], ["2/y@1=c d"]) == "+"
  expect traced(["1/x@1=a b", "1/y@2=a c"], ["1/x@3=a b d", "1/y@1=a c d"]) == "0 1"
}

test "lessons that are named only by numbers don't share a title" {
  expect traced(["1/1.txt@1=a b"], ["2/5.txt@2=a b c"]) == "+"
}

test "a copy is a new lesson, even if the original is then edited" {
  expect traced(["1/x@1=a b"], ["1/copy@2=a b", "1/x@1=a b"]) == "+ 0"
  expect traced(["1/x@1=a b"], ["1/copy@2=a b", "1/x@1=a b c"]) == "+ 0"
}

test "a lesson that keeps its path and its forms is itself, even if the copy has its old inode" {
  edited = each("review: a b", "b a!", "a b\npreview: c", "a\nretire: b")
  copied = each("1/y@1=teach: a b", "1/y@3=teach: a b")
  expect traced(["1/x@1=teach: a b"], ["1/x@2={edited}", copied]) == "0 +"
}

test "a copy isn't taken for a deleted lesson whose inode it has been given" {
  expect traced(["1/w@1=a c", "1/x@2=a b"], ["1/x@2=a b", "1/y@1=a b"]) == "1 +"
}

test "a song that's renumbered isn't taken for a copy of the same song in another unit" {
  before = ["1/1@1=a b", "2/1@2=a b"]
  expect traced(before, ["1/1@1=a b", "2/1@3=c", "2/2@2=a b"]) == "0 + 1"
  expect traced(before, ["1/1@3=a b", "2/2@4=a b"]) == "0 1"
  expect traced(before, ["1/1@3=a b c", "2/2@2=a b c"]) == "0 1"
  expect traced(before, ["1/1@3=a b!", "2/2@2=a b!"]) == "0 1"
}

test "without inodes, a new lesson that pushes the others along isn't taken for an edit" {
  expect traced(["1/1@1=a", "1/2@2=b"], ["1/1@3=teach: a", "1/2@4=a", "1/3@5=b"]) == "+ 0 1"
}

test "a retitled lesson is known by its forms and labels, whatever its notes and punctuation" {
  expect traced(["1/x@1=teach: a\nb c"], ["1/y@2=# new\npractice: c, b!\nTeach: a"]) == "0"
  expect traced(["1/x@1=a", "1/y@2=teach: b\npreview: c"], ["1/z@3=preview: c\nteach: b"]) == "1"
  expect traced(["1/x@1=# old"], ["2/y@2=# new"]) == "0"

  // That counts for more than an inode, which a similar lesson may have been given.
  expect traced(["1/x@1=a b"], ["1/y@1=a b c", "1/z@2=a b!"]) == "+ 0"
}

test "it isn't if a label differs, or if another lesson has the same forms and labels" {
  other = each("teach: a b", "review: a b", "a b\npreview: a", "a b\nretire: a")
  expect traced(["1/x@1=a b"], ["1/y@2={other}"]) == "+"
  expect traced(["1/w@3=b a", "1/x@1=a b"], ["1/w@3=b a", "1/y@2=a b!"]) == "0 +"
}

fn rises(values: [u8]) -> Bool {
  every at in 1..values.size { values[at - 1] < values[at] }
}

type Values = List<u8> where it.size <= 8

test "no rising subsequence is longer than the one that's found, or as long and more favored" (
  values: Values,
  is_favored: [Bool; 8],
) {
  found = longest_rising(values.map(value => Size(value)), is_favored).reversed()
  best = (found.size, found.count(at => is_favored[at]))
  expect found.is_sorted() and rises(found.map(at => values[at]))
  for mask in 0..(1 << values.size) {
    picked = List.filled_by(values.size, at => at).filter(at => ((mask >> at) & 1) == 1)
    expect (picked.size, picked.count(at => is_favored[at])) <= best
      or not rises(picked.map(at => values[at]))
  }
}
