// Where one word is taught, met and retired, which is what decides whether its gaps are excused.
import ./excuses { Excuse }
import ./gaps { Gap, Thresholds, is_long_gap }
import ./lessons { Lesson }
import ./usage { Usage }
import ./word_list { Word }

spec fn is_taught_in(lessons: [Lesson], word: Word, first: Int, last: Int) -> Bool {
  any at, lesson in lessons { first <= at <= last and lesson.has_word(word, :taught) }
}

// Whether the lesson at `from` retires the word, and it's resting from that in the one at `at`.
spec fn rests_from(lessons: [Lesson], word: Word, from: Int, at: Int) -> Bool {
  0 <= from < at < lessons.size
    and lessons[from].retires(word)
    and not is_taught_in(lessons, word, from + 1, at)
}

spec fn rests(lessons: [Lesson], word: Word, at: Int) -> Bool {
  any from in 0..at { rests_from(lessons, word, from, at) }
}

// How many of the lessons from `first` until `end` the word doesn't rest in.
spec fn awake_count(lessons: [Lesson], word: Word, first: Int, end: Int) -> Int {
  range_list(first, end).count(at => not rests(lessons, word, at))
}

// How many of those lessons have the word.
spec fn met_count(lessons: [Lesson], word: Word, first: Int, end: Int) -> Int {
  range_list(first, end).count(at => 0 <= at < lessons.size and lessons[at].has_word(word, none))
}

// Whether the gap wouldn't be long without the lessons in which the word rests.
spec fn is_retired(lessons: [Lesson], gap: Gap, longest: Int) -> Bool {
  awake_count(lessons, gap.word, gap.stretch.last_seen + 1, gap.stretch.until) <= longest
}

// Whether this lesson began the rest that the word is in at the end of the gap.
spec fn began_rest(lessons: [Lesson], gap: Gap, from: Int) -> Bool {
  rests_from(lessons, gap.word, from, gap.stretch.until - 1) and every earlier in 0..from {
    not rests_from(lessons, gap.word, earlier, gap.stretch.until - 1)
  }
}

spec fn is_last_teacher(lessons: [Lesson], word: Word, start: Int, at: Int) -> Bool {
  0 <= start <= at < lessons.size
    and lessons[start].has_word(word, :taught)
    and not is_taught_in(lessons, word, start + 1, at)
}

// Whether, when the gap begins, enough lessons have had the word, from the last that taught it on.
spec fn is_learned(lessons: [Lesson], gap: Gap, thresholds: Thresholds) -> Bool {
  thresholds.learned is some(enough) and any start in 0..lessons.size {
    is_last_teacher(lessons, gap.word, start, gap.stretch.last_seen)
      and met_count(lessons, gap.word, start, gap.stretch.last_seen + 1) >= enough
  }
}

// Whether this is the first reason that excuses the gap, or none because no reason does.
pub spec fn is_gap_excuse(
  lessons: [Lesson],
  gap: Gap,
  thresholds: Thresholds,
  excuse: Excuse?,
) -> Bool {
  if is_retired(lessons, gap, thresholds.longest_gap) {
    return excuse is some(:retired(from)) and began_rest(lessons, gap, from)
  }

  if is_learned(lessons, gap, thresholds) { excuse == :learned } else { excuse is none }
}

// Each list has the positions of lessons, in order.
pub type Timeline {
  pub readonly taught: List<Size>,
  pub readonly seen: List<Size>,
  pub readonly retired: List<Size>,
}
  claim is_rising(@taught) and is_rising(@seen) and is_rising(@retired)

spec fn is_rising(positions: [Size]) -> Bool { positions.strictly_sorted((a, b) => a < b) }

pub spec fn Timeline.is_of(self, lessons: [Lesson], word: Word) -> Bool {
  every at: Size {
    @taught.has(at) == (at < lessons.size and lessons[at].has_word(word, :taught))
      and @seen.has(at) == (at < lessons.size and lessons[at].has_word(word, none))
      and @retired.has(at) == (at < lessons.size and lessons[at].retires(word))
  }
}

pub fn Timeline.of(word: Word, lessons: [Lesson], usage: Usage) -> Timeline {
  proved require usage.is_of(lessons)
  claim result.is_of(lessons, word)

  Timeline {
    taught: usage.lessons_with(word, :taught),
    seen: usage.lessons_with(word),
    retired: usage.lessons_retiring(word),
  }
}

// Returns the last lesson up to `at` that teaches the word. That one starts it afresh.
pub fn Timeline.fresh_start(self, at: Int) -> Size? {
  claim if result is some(start) { @taught.has(start) and start <= at }
  claim every other in @taught { other > at or (result is some(start) and other <= start) }

  between(@taught, 0, at).last()
}

// Returns the lessons whose `retire:` lines would each excuse a gap that follows the lesson at
// `last_seen`. The word is still resting from each, and has been missing too briefly until then.
pub fn Timeline.retirements(self, last_seen: Int, longest_gap: Size) -> [Size] {
  start = @fresh_start(last_seen) else return []
  between(@retired, start, last_seen + longest_gap)
}

// Returns the lessons up to `at` that have had the word since the last one that taught it.
pub fn Timeline.repeats(self, at: Int) -> [Size] {
  start = @fresh_start(at) else return []
  between(@seen, start + 1, at)
}

// Returns the excuse for a long gap that follows the lesson at `last_seen`.
pub fn Timeline.excuse(self, last_seen: Int, thresholds: Thresholds) -> Excuse? {
  if @retirements(last_seen, thresholds.longest_gap).first() is some(at) { return :retired(at) }

  // The lesson that taught it counts too.
  if 1 + @repeats(last_seen).size >= (try thresholds.learned) { :learned } else { none }
}

// Returns the positions from `first` to `last`, including both.
pub fn between(sorted: [Size], first: Int, last: Int) -> [Size] {
  proved require is_rising(sorted)
  claim is_rising(result)
  claim every at: Size { result.has(at) == (sorted.has(at) and first <= at <= last) }

  so_far = sorted[..sorted.partition_point(at => at <= last)]
  so_far[so_far.partition_point(at => at < first)..]
}

// The code looks for a `retire:` line near the start of the gap, where the rule counts its lessons.
pub proof fn Timeline.follows_the_rules(self, lessons: [Lesson], gap: Gap, thresholds: Thresholds) {
  require @is_of(lessons, gap.word)
  require is_long_gap(lessons, gap.word, gap.stretch, thresholds.longest_gap)

  claim if @excuse(gap.stretch.last_seen, thresholds) returns excuse {
    is_gap_excuse(lessons, gap, thresholds, excuse)
  }

  (word, last_seen, until) = (gap.word, gap.stretch.last_seen, gap.stretch.until)
  start = @fresh_start(last_seen) else return
  prove is_last_teacher(lessons, word, start, last_seen)

  // The word rests in just those of the gap's lessons that follow the first line since it was
  // taught.
  from = between(@retired, start, until).first() else until
  prove every at in last_seen + 1..until { rests(lessons, word, at) == (at > from) } by {
    prove if at > from { rests_from(lessons, word, from, at) }
  }

  count_awake(lessons, word, last_seen + 1, until, from)
  prove is_retired(lessons, gap, thresholds.longest_gap)
    == (from <= last_seen + thresholds.longest_gap)
  prove if from < until - 1 { began_rest(lessons, gap, from) }

  count_met(lessons, word, start, last_seen + 1, @repeats(last_seen))
}

proof fn count_awake(lessons: [Lesson], word: Word, first: Int, end: Int, from: Int) {
  require every at in first..end { rests(lessons, word, at) == (at > from) }
  claim awake_count(lessons, word, first, end) == max(min(end, from + 1) - first, 0)
  decreases end - first

  if first < end { count_awake(lessons, word, first, end - 1, from) }
}

proof fn count_met(lessons: [Lesson], word: Word, start: Size, end: Int, repeats: [Size]) {
  require start < end <= lessons.size and lessons[start].has_word(word, none) and is_rising(repeats)
  require every at: Size {
    repeats.has(at) == (start < at < end and lessons[at].has_word(word, none))
  }

  claim met_count(lessons, word, start, end) == 1 + repeats.size
  decreases end

  if end == start + 1 { return }
  rest = if lessons[end - 1].has_word(word, none) { repeats[..repeats.size - 1] } else { repeats }
  count_met(lessons, word, start, end - 1, rest)
}

pub proof fn fresh_word_has_no_excuse(lessons: [Lesson], gap: Gap, thresholds: Thresholds) {
  require is_long_gap(lessons, gap.word, gap.stretch, thresholds.longest_gap)
  require lessons[gap.stretch.last_seen].has_word(gap.word, :taught) and thresholds.learned != 1
  require every at in gap.stretch.last_seen..gap.stretch.until { not lessons[at].retires(gap.word) }

  claim not is_retired(lessons, gap, thresholds.longest_gap)
  claim not is_learned(lessons, gap, thresholds)
}
