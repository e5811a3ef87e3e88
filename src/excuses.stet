// Tells which findings the teachers mean to live with, and why.
import ./gaps { Gap, Thresholds }
import ./lessons { Lesson }
import ./premature { Premature }
import ./timeline { Timeline }
import ./usage { Usage }
import ./word_list { Word, WordList }

// `retired` has the lesson whose line began the rest.
pub type Excuse = known | previewed | retired(Size) | learned

pub type Excuser {
  usage: read Usage,
  thresholds: Thresholds,
  // These have every form that the list links to theirs too.
  known: Set<Text>,
  previewed: List<Set<Text>>,              // for each lesson
  timelines: Map<Word, Timeline> = Map(),  // A word may have hundreds of gaps.
}

pub fn Excuser.of(
  lessons: [Lesson],
  list: WordList,
  known: Set<Text>,
  usage: Usage,
  thresholds: Thresholds,
) -> Excuser {
  Excuser {
    usage,
    thresholds,
    known: list.reach(known),
    previewed: lessons.map(lesson => list.reach(lesson.previewed)),
  }
}

pub fn Excuser.for_use(self, early: Premature) -> Excuse? {
  if @known.has(early.form) { return :known }
  if @previewed[early.lesson].has(early.form) { :previewed } else { none }
}

pub fn Excuser.for_gap(edit self, gap: Gap) -> Excuse? {
  timeline = @timelines.get_or_insert_by(gap.word, () => Timeline.of(gap.word, @usage))
  timeline.excuse(gap.stretch.after, @thresholds)
}
