// Finds the long stretches in which the children don't meet a word that they've been taught.
import ./lessons { Lesson }
import ./usage { Usage }
import ./word_list { Word, WordList, is_word }

// The word is in the lesson at `last_seen`, and then in none before `until`, which is either its
// next lesson or the number of lessons.
pub data Stretch { last_seen: Size, until: Size } where last_seen < until

pub fn Stretch.length(self) -> Int { @until - @last_seen - 1 }

pub data Gap { word: Word, stretch: Stretch }

// What the command line says about gaps.
pub data Thresholds {
  longest_gap: Size,             // how many lessons in a row may go without a word
  learned: LessonCount? = none,  // how many lessons a word has to be in before its gaps are excused
}

pub type LessonCount = Int where it >= 1

pub spec fn is_taught_by(lessons: [Lesson], word: Word, last: Int) -> Bool {
  any at, lesson in lessons { at <= last and lesson.has_word(word, :taught) }
}

// Whether the word has been taught, and is then missing from just these lessons, which are too
// many.
pub spec fn is_long_gap(lessons: [Lesson], word: Word, stretch: Stretch, longest: Int) -> Bool {
  stretch.until <= lessons.size
    and stretch.until - stretch.last_seen - 1 > longest
    and is_taught_by(lessons, word, stretch.last_seen)
    and lessons[stretch.last_seen].has_word(word, none)
    and (stretch.until == lessons.size or lessons[stretch.until].has_word(word, none))
    and every at in stretch.last_seen + 1..stretch.until { not lessons[at].has_word(word, none) }
}

// Returns the long gaps of every word, from the longest down.
pub fn find(lessons: [Lesson], list: WordList, usage: Usage, longest: Size) -> List<Gap> {
  proved require usage.is_of(lessons)

  claim every gap: Gap {
    result.has(gap)
      == (is_word(list.words, gap.word) and is_long_gap(lessons, gap.word, gap.stretch, longest))
  }

  claim result.all_distinct(gap => gap)

  var all = List<Gap>()
  words = usage.words(list)
  for index, word in words {
    invariant every gap in all {
      words[..index].has(gap.word) and is_long_gap(lessons, gap.word, gap.stretch, longest)
    }

    invariant every gap: Gap {
      if words[..index].has(gap.word) and is_long_gap(lessons, gap.word, gap.stretch, longest) {
        all.has(gap)
      }
    }

    all.append(of_word(word, lessons, usage, longest).map(stretch => Gap { word, stretch }))
  }

  all.sort_by_int(gap => -gap.stretch.length())
  all
}

// Returns the stretches of more than `longest` lessons without the word, once it has been taught.
pub fn of_word(word: Word, lessons: [Lesson], usage: Usage, longest: Size) -> List<Stretch> {
  proved require usage.is_of(lessons)

  claim every stretch: Stretch {
    result.has(stretch) == is_long_gap(lessons, word, stretch, longest)
  }

  claim result.all_distinct(stretch => stretch)

  seen = seen_since_taught(word, lessons, usage)
  stretches = long_stretches(seen, lessons.size, longest)
  prove every stretch: Stretch {
    if is_long_gap(lessons, word, stretch, longest) { stretches.has(stretch) }
  } by {
    prove seen.has(stretch.last_seen)
    prove every at in seen { at <= stretch.last_seen or at >= stretch.until }
  }

  stretches
}

fn seen_since_taught(word: Word, lessons: [Lesson], usage: Usage) -> List<Size> {
  proved require usage.is_of(lessons)
  claim every at: Size {
    result.has(at)
      == (at < lessons.size
        and lessons[at].has_word(word, none)
        and is_taught_by(lessons, word, at))
  }

  claim result.strictly_sorted((a, b) => a < b)

  taught_at = usage.lessons_with(word, :taught).first() else return []
  usage.lessons_with(word).filter(at => at >= taught_at)
}

fn long_stretches(seen: [Size], lesson_count: Size, longest: Size) -> List<Stretch> {
  require seen.is_sorted(), seen.all(at => at < lesson_count)
  require every i in 1..seen.size { seen[i - 1] != seen[i] }

  // Each is too long, lacks the word, and can't be extended.
  claim every found in result {
    found.until - found.last_seen - 1 > longest
      and seen.has(found.last_seen)
      and (seen.has(found.until) or found.until == lesson_count)
      and every at in seen { at <= found.last_seen or at >= found.until }
  }

  // If the word doesn't come back in time after a lesson, and the curriculum goes on, that's found.
  claim every last in seen {
    last + longest + 1 >= lesson_count
      or (any next in seen { last < next <= last + longest + 1 })
      or any found in result { found.last_seen == last }
  }

  claim result.all_distinct(stretch => stretch)

  var stretches = List<Stretch>()
  for index, last_seen in seen {
    invariant every found in stretches { index == seen.size or found.last_seen < seen[index] }

    until = if index + 1 < seen.size { seen[index + 1] } else { lesson_count }
    if until - last_seen - 1 > longest { stretches.push(Stretch { last_seen, until }) }
  }

  stretches
}
