import ./samples { reviewed }

// Gives the origin of each finding, with a gap of more than two lessons counting as long.
fn explained(before: [Str], after: [Str], old_list: Str = "", list: Str = "") -> Text {
  (earlier, later) = (reviewed(before, old_list, 2), reviewed(after, list, 2))
  changes = Changes.between(earlier, later)
  comparison = Comparison.of(earlier, later, changes)
  later.findings
    .map(finding => match comparison.origin(finding) {
      :carried_over(_) => "old"
      :caused_by(causes) => causes
        .map(change => match change {
          :added(at) => "added {later.lessons[at].path}"
          :removed(was) => "removed {earlier.lessons[was].path}"
          :edited(at) => "edited {later.lessons[at].path}"
          :moved(at) => "moved {later.lessons[at].path}"
          :list_edited => "list"
        })
        .join(" and ")
    })
    .join("; ")
}

test "each way of making a word premature is named" {
  start = ["1/b=teach: a", "1/d=a"]
  expect explained(start, ["1/d=a", "1/e=teach: a"]) == "moved 1/e"
  expect explained(start, ["1/a=a", "1/b=teach: a"]) == "moved 1/a"
  expect explained(start, ["1/d=a"]) == "removed 1/b"
  expect explained(start, ["1/b=a", "1/d=a"]) == "edited 1/b; edited 1/b"
  expect explained(start, ["1/b=teach: a", "1/d=a x"]) == "edited 1/d"
  expect explained(start, ["1/a=a!", "1/b=teach: a", "1/d=a"]) == "added 1/a"
  expect explained(["1/b=teach: a", "1/d=b"], ["1/b=teach: a", "1/d=b"], "a, b", "a") == "list"
}

test "of several changes at once, each finding gets its own" {
  before = ["1/a=teach: a", "1/b=teach: b", "1/c=a b"]
  after = ["1/b=teach: b\n# a note", "1/c=a b c", "1/d=teach: a"]
  expect explained(before, after, "", "y, z") == "moved 1/d; edited 1/c"
}

test "two changes that it took together are both named" {
  expect explained(["1/a=teach: a", "1/b=teach: a.", "1/c=a"], ["1/c=a", "1/d=teach: a."])
    == "removed 1/a and moved 1/d"
  expect explained(["1/a=teach: a", "1/b=#"], ["1/b=#", "1/c=a"]) == "added 1/c and removed 1/a"
}

test "a finding isn't new because its lesson was renamed or edited" {
  expect explained(["1/a@1=x y"], ["2/b@1=\n\ny x z"]) == "old; old; edited 2/b"
}

const steady: List<Str> = ["1/b=teach: a", "1/d=#1", "1/f=a", "1/h=#2", "1/j=#3", "1/l=a."]

test "each way of opening a gap is named" {
  expect explained(steady, steady[..2] + steady[3..]) == "removed 1/f"
  expect explained(steady, steady[..2] + ["1/f=#"] + steady[3..]) == "edited 1/f"
  expect explained(steady, steady[..2] + steady[3..] + ["1/z=a"]) == "moved 1/z"
  expect explained(steady, steady[..4] + ["1/i=#4"] + steady[4..]) == "added 1/i"
  expect explained(steady, steady[..1] + steady[2..4] + ["1/i=#1"] + steady[4..]) == "moved 1/i"
  expect explained(steady, ["1/b=teach: a x"] + steady[1..]) == "edited 1/b"

  linked = steady[..2] + ["1/f=teach: b"] + steady[3..]
  expect explained(linked, linked, "a, b", "") == "list; list"
}

test "a gap isn't blamed on changes that it didn't need" {
  after = steady[..2] + ["1/e=#4"] + steady[3..]
  expect explained(steady, after, "a", "a, unused") == "removed 1/f"
}

test "a gap inside a unit that was moved is blamed on the lesson that was taken out of it" {
  after = ["2/z=#", "3/b=teach: a", "3/d=#1", "3/h=#2", "3/j=#3", "3/l=a."]
  expect explained(steady + ["2/z=#"], after) == "removed 1/f"
}

test "a gap that grows or shrinks isn't new, but one that loses an end is" {
  long = ["1/a=teach: a", "1/b=#1", "1/c=#2", "1/d=#3", "1/e=#4", "1/f=a"]
  expect explained(long, long[..5] + ["1/ee=#5", "1/f=a"]) == "old"
  expect explained(long, long[..4] + ["1/e=a!", "1/f=a"]) == "old"
  expect explained(long, long[..5] + ["1/f=#5"]) == "edited 1/f"
}
