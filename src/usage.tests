test "a word appears wherever one of its forms does" {
  usage = Usage.of(["c b", "teach: a\nb", "review: a, b", "a"].map(text => Lesson.parse("", text)))
  expect usage.words(WordList.parse("a, b\nunused\nb, d")) == [["c"], ["a", "b"], ["b", "d"]]
  expect usage.lessons_with(["a", "b"]) == [0, 1, 2, 3]
  expect usage.lessons_with(["a", "b"], :taught) == [1]
  expect usage.lessons_with(["a", "b"], :practiced) == [0, 1, 3]
  expect usage.lessons_with(["a", "b"], :reviewed) == [2]
  expect usage.lessons_with(["unused"]).is_empty()
}
