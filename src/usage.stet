// Where in the curriculum each word appears. Lessons are named by their positions.
import ./lessons { Lesson, Mention, Role }
import ./word_list { Word, WordList, is_word }

// The roles are kept apart so that finding where a common word is taught doesn't have to go through
// all of its practice.
type Places { anywhere: List<Size> = [], by_role: [List<Size>; 3] = [[], [], []] }

pub type Usage { places: Map<Text, Places>, retired: Map<Text, List<Size>> }

spec fn Places.has(self, at: Size, role: Role?) -> Bool {
  if role is some(wanted) { @by_role[Int(wanted)].has(at) } else { @anywhere.has(at) }
}

pub spec fn Usage.has(self, form: Str, at: Size, role: Role?) -> Bool {
  @places.has(form) and @places[form].has(at, role)
}

// Whether it tells just what these lessons have.
pub spec fn Usage.is_of(self, lessons: [Lesson]) -> Bool {
  every form: Text {
    every at: Size {
      every role: Role? {
        @has(form, at, role) == (at < lessons.size and lessons[at].has_form(form, role))
      }
    }
  } and are_retirements(@retired, lessons)
}

spec fn is_listed(retired: Map<Text, List<Size>>, form: Text, at: Size) -> Bool {
  retired.has(form) and retired[form].has(at)
}

spec fn are_retirements(retired: Map<Text, List<Size>>, lessons: [Lesson]) -> Bool {
  every form: Text {
    every at: Size {
      is_listed(retired, form, at) == (at < lessons.size and lessons[at].retired.has(form))
    }
  }
}

pub spec fn Usage.retires(self, form: Text, at: Size) -> Bool { is_listed(@retired, form, at) }

pub fn Usage.of(lessons: [Lesson]) -> Usage {
  claim result.is_of(lessons)

  var usage = Usage { places: Map(), retired: retirements_in(lessons) }
  for at, lesson in lessons { usage.add_lesson(lesson, at) }

  usage
}

fn retirements_in(lessons: [Lesson]) -> Map<Text, List<Size>> {
  claim are_retirements(result, lessons)

  var retired = Map<Text, List<Size>>()
  for at, lesson in lessons {
    invariant every form: Text {
      every other: Size {
        is_listed(retired, form, other) == (other < at and lessons[other].retired.has(form))
      }
    }

    for form in lesson.retired {
      invariant every each: Text {
        every other: Size {
          is_listed(retired, each, other)
            == ((other < at or (other == at and not _rest.has(each)))
              and lessons[other].retired.has(each))
        }
      }

      retired.get_or_insert(form, []).push(at)
    }
  }

  retired
}

fn Usage.add_lesson(edit self, lesson: Lesson, at: Size) {
  claim identical(@retired, old @retired)
  claim every form: Text {
    every other: Size {
      every role: Role? {
        @has(form, other, role)
          == ((old self).has(form, other, role) or (other == at and lesson.has_form(form, role)))
      }
    }
  }

  for form, mention in lesson.forms {
    invariant every each: Text {
      every other: Size {
        every role: Role? {
          @has(each, other, role)
            == ((old self).has(each, other, role)
              or (other == at and not _rest.has(each) and lesson.has_form(each, role)))
        }
      }
    }

    @places.get_or_insert(form, Places {}).add(at, mention)
  }
}

fn Places.add(edit self, at: Size, mention: Mention) {
  claim every other: Size {
    every role: Role? {
      @has(other, role) == ((old self).has(other, role) or (other == at and mention.is_in(role)))
    }
  }

  @anywhere.push(at)
  for role in Role.all {
    if mention.has_role(role) { @by_role[Int(role)].push(at) }
  }
}

// Returns the words that the lessons have, in the order that they first appear.
pub fn Usage.words(self, list: WordList) -> List<Word> {
  claim every word in result { is_word(list.words, word) }
  claim result.all_distinct(word => word)
  claim every word: Word {
    if is_word(list.words, word) and any form in word {
      any at: Size { @has(form, at, none) }
    } {
      result.has(word)
    }
  }

  list.words_with(@places.keys())
}

// Returns the lessons that have any of the word's forms, in order. With a role, it's only those
// that have one in that role.
pub fn Usage.lessons_with(self, word: Word, role: Role? = none) -> List<Size> {
  claim every at: Size {
    result.has(at) == any form in word { @has(form, at, role) }
  }

  claim result.strictly_sorted((a, b) => a < b)

  var found = List<Size>()
  for index, form in word {
    invariant every at: Size {
      found.has(at) == any done in 0..index { @has(word[done], at, role) }
    }

    places = @places.get(form) else continue
    found.extend(if role is some(wanted) { places.by_role[Int(wanted)] } else { places.anywhere })
  }

  found.sort()
  found.dedup()
  found
}

// Returns the lessons that retire any of the word's forms, in order.
pub fn Usage.lessons_retiring(self, word: Word) -> List<Size> {
  claim every at: Size {
    result.has(at) == any form in word { @retires(form, at) }
  }

  claim result.strictly_sorted((a, b) => a < b)

  var found = List<Size>()
  for index, form in word {
    invariant every at: Size {
      found.has(at) == any done in 0..index { @retires(word[done], at) }
    }

    if @retired.get(form) is some(lessons) { found.extend(lessons) }
  }

  found.sort()
  found.dedup()
  found
}
