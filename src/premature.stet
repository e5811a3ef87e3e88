// Finds the forms that a lesson uses before the children have been taught them.
import ./lessons { Lesson }
import ./word_list { Word }

// Lessons are named by their positions in the curriculum.
pub data Premature { lesson: Size, form: Text, taught_later: Size? }

// The first lesson for each form.
type Firsts = Map<Text, Size>

spec fn teaches(lesson: Lesson, form: Str) -> Bool {
  lesson.forms.has(form) and lesson.forms[form].is_taught
}

// Whether the lesson teaches the form itself, or a form that's on one line of the list with it.
pub spec fn covers(lesson: Lesson, words: [Word], form: Str) -> Bool {
  teaches(lesson, form) or any word in words {
    word.has(form) and any other in word { teaches(lesson, other) }
  }
}

pub spec fn is_premature(lessons: [Lesson], words: [Word], at: Int, form: Str) -> Bool {
  0 <= at < lessons.size
    and lessons[at].forms.has(form)
    and every earlier in 0..=at { not covers(lessons[earlier], words, form) }
}

// Whether this is the first lesson that covers the form, or none because no lesson does.
pub spec fn is_first_teacher(lessons: [Lesson], words: [Word], form: Str, teacher: Size?) -> Bool {
  match teacher {
    some(at) => at < lessons.size
      and covers(lessons[at], words, form)
      and every earlier in 0..at { not covers(lessons[earlier], words, form) }
    none => every lesson in lessons { not covers(lesson, words, form) }
  }
}

spec fn is_met(first: Firsts, form: Str, at: Int) -> Bool { first.has(form) and first[form] <= at }

spec fn is_listed(all: [Premature], at: Int, form: Str) -> Bool {
  any found in all { found.lesson == at and found.form == form }
}

pub fn find(lessons: [Lesson], words: [Word]) -> List<Premature> {
  // There are no false alarms.
  claim every found in result { is_premature(lessons, words, found.lesson, found.form) }

  // "Not taught until" names the first lesson that would do, and "never taught" is true.
  claim every found in result {
    is_first_teacher(lessons, words, found.form, found.taught_later)
  }

  // Nothing is found twice.
  claim result.all_distinct(found => (found.lesson, found.form))

  // Nothing is missed.
  claim every at in 0..lessons.size {
    every form, _ in lessons[at].forms {
      if is_premature(lessons, words, at, form) { is_listed(result, at, form) }
    }
  }

  first = first_covered(lessons, words)
  var all = List<Premature>()
  for at, lesson in lessons { all.append(unmet_in(lesson, at, first)) }

  all
}

fn unmet_in(lesson: Lesson, at: Size, first: Firsts) -> List<Premature> {
  claim every found in result {
    found.lesson == at and lesson.forms.has(found.form) and not is_met(first, found.form, at)
  }

  claim every found in result { found.taught_later == first.get(found.form) }
  claim result.all_distinct(found => (found.lesson, found.form))
  claim every form, _ in lesson.forms { is_met(first, form, at) or is_listed(result, at, form) }

  var unmet = List<Premature>()
  for form, _ in lesson.forms {
    taught_at = first.get(form)
    if taught_at is some(earliest) and earliest <= at { continue }
    unmet.push(Premature { lesson: at, form, taught_later: taught_at })
  }

  unmet
}

// Returns the first lesson that teaches each form, or a form that's linked to it.
fn first_covered(lessons: [Lesson], words: [Word]) -> Firsts {
  claim every form, at in result { at < lessons.size and covers(lessons[at], words, form) }
  claim every at in 0..lessons.size {
    every form: Text {
      if covers(lessons[at], words, form) { is_met(result, form, at) }
    }
  }

  taught = first_taught(lessons)
  var first = copy taught
  for index, word in words {
    invariant every form, at in first { at < lessons.size and covers(lessons[at], words, form) }
    invariant every form, at in taught { is_met(first, form, at) }
    invariant every done in words[..index] {
      every form in done {
        every other in done {
          if taught.has(other) { is_met(first, form, taught[other]) }
        }
      }
    }

    earliest = earliest_of(word, taught) else continue
    bring_forward(edit first, word, earliest)
  }

  first
}

fn earliest_of(word: Word, taught: Firsts) -> Size? {
  claim if result is some(at) {
    any form in word { taught.has(form) and taught[form] == at }
  }

  claim every form in word {
    if taught.has(form) { result is some(at) and at <= taught[form] }
  }

  word.filter_map(form => taught.get(form)).min()
}

fn bring_forward(edit first: Firsts, word: Word, earliest: Size) {
  claim every form in word { is_met(first, form, earliest) }
  claim every form, at in old first { is_met(first, form, at) }
  claim every form, at in first {
    (old first).get(form) == at or (at == earliest and word.has(form))
  }

  for form in word { first[form] = min(earliest, first.get(form) else earliest) }
}

// Returns the first lesson that teaches each form in that very spelling.
fn first_taught(lessons: [Lesson]) -> Firsts {
  claim every form, at in result { at < lessons.size and teaches(lessons[at], form) }
  claim every at in 0..lessons.size {
    every form, mention in lessons[at].forms {
      if mention.is_taught { is_met(result, form, at) }
    }
  }

  var first = Firsts()
  for at, lesson in lessons {
    for form, mention in lesson.forms {
      if mention.is_taught and not first.has(form) { first[form] = at }
    }
  }

  first
}
