import ./word_list { WordList }

fn found(texts: [Str], list: Str = "") -> List<Premature> {
  find(texts.map(text => Lesson.parse("", text)), WordList.parse(list).words)
}

test "a word is premature until the lesson that teaches it" {
  expect found(["ᏩᏯ ᎩᏟ ᏩᏯ", "ᏩᏯ\nteach: ᏩᏯ", "ᏩᏯ", "teach: ᏩᏯ"]) == [
    Premature { lesson: 0, form: "ᏩᏯ", taught_later: 1 },
    Premature { lesson: 0, form: "ᎩᏟ", taught_later: none },
  ]
  expect found([]).is_empty()
}

test "neither a story nor a review teaches a word" {
  expect found(["a", "review: a", "a"]).map(each => each.lesson) == [0, 1, 2]
}

test "teaching one form teaches its line of the list, and no more" {
  list = "ᎠᎹ, ama\nᎠᎹ, a:ma"
  expect found(["teach: ama", "ᎠᎹ a:ma Ama"], list).map(each => each.form) == ["a:ma", "Ama"]
  expect found(["teach: ᎠᎹ", "ama a:ma"], list).is_empty()
}
