// Tells which findings the teachers mean to live with, and why.
import ./lessons { Lesson }
import ./premature { Premature }
import ./word_list { WordList }

pub type Excuse = known | previewed

pub type Excuser {
  // These have every form that the list links to theirs too.
  known: Set<Text>,
  previewed: List<Set<Text>>,  // for each lesson
}

pub fn Excuser.of(lessons: [Lesson], list: WordList, known: Set<Text>) -> Excuser {
  Excuser {
    known: list.reach(known),
    previewed: lessons.map(lesson => list.reach(lesson.previewed)),
  }
}

pub fn Excuser.for_use(self, early: Premature) -> Excuse? {
  if @known.has(early.form) { return :known }
  if @previewed[early.lesson].has(early.form) { :previewed } else { none }
}
