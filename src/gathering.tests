import random
import ./samples { forms, list_text, random_lines }

// Each of these forms is used in a lesson of its own.
fn uses_of(used: [Str]) -> List<Premature> {
  List.filled_by(used.size, at => Premature { lesson: at, form: used[at], taught_later: none })
}

fn gathered(used: Str, list: Str) -> Text {
  lines = gather(uses_of(used.words().list()), WordList.parse(list))
  lines.map(line => line.map(early => early.form).join(" ")).join(" | ")
}

test "linked forms share a line, and lines and uses keep their order" {
  expect gathered("", "a, b") == ""
  expect gathered("x b y a x b", "a, b, c") == "x x | b a b | y"
  expect gathered("ama Ama ama", "") == "ama ama | Ama"
}

test "a form that's on two lines of the list doesn't make one word of them" {
  list = each("ᎠᎹ, ama\nᎠᎹ, a:ma", "a:ma, ᎠᎹ\nama, ᎠᎹ")
  expect gathered("ama a:ma", list) == "ama | a:ma"
  expect gathered("ama ᎠᎹ a:ma ᎠᎹ", list) == "ama ᎠᎹ ᎠᎹ | a:ma"
  expect gathered("ᎠᎹ a:ma ama", list) == "ᎠᎹ a:ma | ama"
  expect gathered("a:ma ama ᎠᎹ", list) == "a:ma ᎠᎹ | ama"
}

test "linked forms stay together wherever that joins no two that aren't linked" {
  list = "ᎠᎹ, ama\nᎠᎹ, a:ma"
  expect gathered("ᎠᎹ ama", list) == "ᎠᎹ ama"
  expect gathered("ᎠᎹ a:ma", list) == "ᎠᎹ a:ma"
  expect gathered("a b c", "a, b\nb, c\nc, a") == "a b c"
}

test "each use goes on the first line whose forms are all linked to its own, and have its ending" (
  seed: u64,
) {
  var rng = random.new(seed)
  listed = random_lines(edit rng) + random_lines(edit rng)
  endings = forms.map(_ => Size.of(rng.below(3) - 1))
  all = List.filled_by(rng.below(12), lesson => {
    picked = rng.below(forms.size)
    Premature { lesson, form: forms[picked], taught_later: endings[picked] }
  })

  var expected = List<Uses>()
  for early in all {
    fitting = expected.find_where(line => line.all(other => {
      is_linked = other.form == early.form
        or listed.any(word => word.has(other.form) and word.has(early.form))
      is_linked and other.taught_later == early.taught_later
    }))

    if fitting is some(at) { expected[at].push(early) } else { expected.push([early]) }
  }

  expect gather(all, WordList.parse(list_text(listed))) == expected
}
