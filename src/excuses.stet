// Tells which findings the teachers mean to live with, and why.
import ./gaps { Gap, Thresholds, is_long_gap }
import ./lessons { Lesson }
import ./premature { Premature }
import ./timeline { Timeline, is_gap_excuse }
import ./usage { Usage }
import ./word_list { Word, WordList, reaches }

// `retired` has the lesson whose line began the rest.
pub type Excuse = known | previewed | retired(Size) | learned

// Whether this is the first reason that excuses the use, or none because no reason does.
pub spec fn is_use_excuse(
  lessons: [Lesson],
  words: [Word],
  known: Set<Text>,
  early: Premature,
  excuse: Excuse?,
) -> Bool {
  if reaches(words, known, early.form) { return excuse == :known }
  if early.lesson < lessons.size and reaches(words, lessons[early.lesson].previewed, early.form) {
    return excuse == :previewed
  }

  excuse is none
}

pub type Excuser {
  pub readonly lessons: [Lesson],
  pub readonly list: read WordList,
  pub readonly known: read Set<Text>,
  pub readonly thresholds: Thresholds,
  usage: read Usage,
  // The forms that the known words reach, and those that each lesson's previews do.
  as_known: Set<Text>,
  as_previewed: List<Set<Text>>,
  timelines: Map<Word, Timeline> = Map(),  // A word may have hundreds of gaps.
}
  claim @usage.is_of(@lessons)
  claim every form: Text { @as_known.has(form) == reaches(@list.words, @known, form) }
  claim @as_previewed.size == @lessons.size and every at, lesson in @lessons {
    every form: Text {
      @as_previewed[at].has(form) == reaches(@list.words, lesson.previewed, form)
    }
  }
  claim every word, timeline in @timelines { timeline.is_of(@lessons, word) }

pub fn Excuser.of(
  lessons: [Lesson],
  list: WordList,
  known: Set<Text>,
  usage: Usage,
  thresholds: Thresholds,
) -> Excuser {
  proved require usage.is_of(lessons)

  as_previewed = lessons.map(lesson => list.reach(lesson.previewed))
  Excuser { lessons, list, known, thresholds, usage, as_known: list.reach(known), as_previewed }
}

pub fn Excuser.for_use(self, early: Premature) -> Excuse? {
  claim is_use_excuse(@lessons, @list.words, @known, early, result)

  if @as_known.has(early.form) { return :known }
  if @as_previewed[early.lesson].has(early.form) { :previewed } else { none }
}

pub fn Excuser.for_gap(edit self, gap: Gap) -> Excuse? {
  proved require is_long_gap(@lessons, gap.word, gap.stretch, @thresholds.longest_gap)
  claim is_gap_excuse(@lessons, gap, @thresholds, result)

  timeline = @timelines.get_or_insert_by(gap.word, () => Timeline.of(gap.word, @lessons, @usage))
  proof timeline.follows_the_rules(@lessons, gap, @thresholds)
  timeline.excuse(gap.stretch.last_seen, @thresholds)
}
