// Small curricula for tests.
import crc
import random
import ./gaps { LessonCount, Thresholds }
import ./review { Review }
import ./snapshot { LessonFile, Snapshot }

// Each file is written as PATH=TEXT, or as PATH@INODE=TEXT, and they're given in order. Without an
// inode, a file's is made from its path. They may be literals or built texts.
pub fn reviewed<T: Shown>(
  files: [T],
  list: Str = "",
  longest_gap: Size = 100,
  known: Str = "",
  learned: LessonCount? = none,
) -> Review {
  var snapshot = Snapshot { word_list: list, known_words: known }
  for file in files.map(each => "{each}") {
    (name, some(text)) = file.cut('=') else panic("a file needs a text")
    (path, number) = name.cut('@')
    inode = number?.to_int() else Int(crc.crc32(0, path))
    snapshot.lessons.push(LessonFile { path, inode, text })
    snapshot.units.push_unique(path.cut('/').0)
  }

  Review.of(snapshot, Thresholds { longest_gap, learned })
}

// With so few forms, they often meet.
pub const forms: List<Str> = ["a", "A", "b", "c", "ᏩᏯ"]

// These end or color an emoji, and separate words as a space does.
pub const emoji_parts = "\u{fe0e}\u{fe0f}\u{20e3}\u{1f3fb}\u{1f3fc}\u{1f3fd}\u{1f3fe}\u{1f3ff}"

pub fn some_forms(edit rng: random.Rng, one_in: Int) -> List<Text> {
  var picked = List<Text>()
  for form in forms {
    if rng.below(one_in) == 0 { picked.push(form) }
  }

  picked
}

pub data Draft {
  taught: List<Text>,
  practiced: List<Text>,
  reviewed: List<Text>,
  previewed: List<Text> = [],
  retired: List<Text> = [],
}

pub fn Draft.random(edit rng: random.Rng) -> Draft {
  Draft {
    taught: some_forms(edit rng, 7),
    practiced: some_forms(edit rng, 6),
    reviewed: some_forms(edit rng, 15),
    previewed: some_forms(edit rng, 8),
    retired: some_forms(edit rng, 10),
  }
}

pub fn Draft.text(self) -> Text {
  """
    {@practiced.join(" ")}
    teach: {@taught.join(", ")}
    review: {@reviewed.join(" ")}
    preview: {@previewed.join(" ")}
    retire: {@retired.join(" ")}
    """
}

pub fn random_lines(edit rng: random.Rng) -> List<List<Text>> {
  var lines = List<List<Text>>()
  for _ in 0..rng.below(4) { lines.push(some_forms(edit rng, 3)) }
  lines
}

// It's off half of the time.
pub fn random_learned(edit rng: random.Rng) -> LessonCount? { LessonCount.of(rng.below(8) - 3) }

pub fn list_text(lines: [List<Text>]) -> Text { lines.map(line => line.join(", ")).join("\n") }
