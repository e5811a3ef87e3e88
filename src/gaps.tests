import ./lessons { Lesson }

// Each of the comma-separated texts is a lesson. The word has the forms a and b.
fn found(texts: Str, longest: Size) -> Text {
  lessons = texts.split(',').map(text => Lesson.parse("", text))
  stretches = of_word(["a", "b"], lessons, Usage.of(lessons), longest)
  stretches.map(each => "{each.last_seen}..{each.until}").join(" ")
}

test found {
  "teach: a,,,a", 2              => ""
  "teach: a,,,,a", 2             => "0..4"
  "teach: a,,b,,review: a", 2    => ""
  "teach: a,,,", 2               => "0..4"
  "teach: a,,", 2                => ""
  "a,,,,teach: b,,,,teach: a", 2 => "4..8"
  "a,,,,a,,,,", 2                => ""
  "teach: a,a,,b,", 0            => "1..3 3..5"
}
