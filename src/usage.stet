// Where in the curriculum each word appears. Lessons are named by their positions.
import ./lessons { Lesson, Role }
import ./word_list { Word, WordList }

// The roles are kept apart so that finding where a common word is taught doesn't have to go through
// all of its practice.
type Places { anywhere: List<Size> = [], by_role: [List<Size>; 3] = [[], [], []] }

pub type Usage { places: Map<Text, Places> }

pub fn Usage.of(lessons: [Lesson]) -> Usage {
  var places = Map<Text, Places>()
  for at, lesson in lessons {
    for form, mention in lesson.forms {
      edit found = places.get_or_insert(form, Places {})
      found.anywhere.push(at)
      for role in Role.all {
        if mention.has_role(role) { found.by_role[Int(role)].push(at) }
      }
    }
  }

  Usage { places }
}

// Returns the words that the lessons have, in the order that they first appear.
pub fn Usage.words(self, list: WordList) -> List<Word> { list.words_with(@places.keys()) }

// Returns the lessons that have any of the word's forms, in order. With a role, it's only those
// that have one in that role.
pub fn Usage.lessons_with(self, word: Word, role: Role? = none) -> List<Size> {
  var found = List<Size>()
  for form in word {
    places = @places.get(form) else continue
    found.extend(if role is some(wanted) { places.by_role[Int(wanted)] } else { places.anywhere })
  }

  found.sort()
  found.dedup()
  found
}
