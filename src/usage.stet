// Where in the curriculum each word appears. Lessons are named by their positions.
import ./lessons { Lesson, Mention, Role }
import ./word_list { Word, WordList }

pub type Usage { mentions: Map<Text, List<(Size, Mention)>> }

pub fn Usage.of(lessons: [Lesson]) -> Usage {
  var mentions = Map<Text, List<(Size, Mention)>>()
  for at, lesson in lessons {
    for form, mention in lesson.forms { mentions.get_or_insert(form, []).push((at, mention)) }
  }

  Usage { mentions }
}

// Returns the words that the lessons have, in the order that they first appear.
pub fn Usage.words(self, list: WordList) -> List<Word> { list.words_with(@mentions.keys()) }

// Returns the lessons that have any of the word's forms, in order. With a role, it's only those
// that have one in that role.
pub fn Usage.lessons_with(self, word: Word, role: Role? = none) -> List<Size> {
  var found = List<Size>()
  for form in word {
    for (at, mention) in @mentions.get(form) else continue {
      if role is some(wanted) and not mention.has_role(wanted) { continue }
      found.push(at)
    }
  }

  found.sort()
  found.dedup()
  found
}
