// Tells which findings the teachers mean to live with, and why.
import ./premature { Premature }
import ./word_list { WordList }

pub type Excuse = known

pub type Excuser {
  known: Set<Text>,  // with every form that's linked to one
}

pub fn Excuser.of(list: WordList, known: Set<Text>) -> Excuser {
  Excuser { known: list.reach(known) }
}

pub fn Excuser.for_use(self, early: Premature) -> Excuse? {
  if @known.has(early.form) { :known } else { none }
}
