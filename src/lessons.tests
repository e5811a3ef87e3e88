test "a lesson teaches, reviews and practices" {
  text = """
    # The wolf and the dog
    Teach: ᏩᏯ, ᎩᏟ  # wolf, dog
     review : ᎣᏏᏲ
    ᎹᎵ: ᎣᏏᏲ, ᏩᏯ!
    practice:ᎠᎹ
    """
  expect Lesson.parse("1/a.txt", text).forms.entry_list().map(entry => (entry.key, entry.value))
    == [
      ("ᏩᏯ", Mention { line: 2, is_taught: true, is_practiced: true }),
      ("ᎩᏟ", Mention { line: 2, is_taught: true }),
      ("ᎣᏏᏲ", Mention { line: 3, is_reviewed: true, is_practiced: true }),
      ("ᎹᎵ", Mention { line: 4, is_practiced: true }),
      ("ᎠᎹ", Mention { line: 5, is_practiced: true }),
    ]
}

test "only a line that begins with the label teaches" {
  lesson = Lesson.parse("1/a.txt", "# teach: a\nwe teach: b\nteaches: c\nteach: d\re")
  expect ["a", "b", "c", "d", "e"].filter(form => lesson.teaches(form)) == ["d"]
}

test "any kind of space may stand around a label" {
  space = each("\u{a0}", "\u{2003}", "\u{202f}")
  lesson = Lesson.parse("1/a.txt", "{space}teach{space}: ᏩᏯ")
  expect lesson.forms.keys() == ["ᏩᏯ"] and lesson.teaches("ᏩᏯ")
}

test "previews and retirements are read as teaching is, and aren't uses" {
  lesson = Lesson.parse("1/a.txt", " PREVIEW\u{a0}: a, b # c\nRetire:b d\nwe retire: a")
  expect lesson.previewed.keys() == ["a", "b"] and lesson.retired.keys() == ["b", "d"]
  expect lesson.forms.keys() == ["we", "retire", "a"] and lesson.forms["a"].line == 3
}
