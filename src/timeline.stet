// Where one word is taught, met and retired, which is what decides whether its gaps are excused.
import ./excuses { Excuse }
import ./gaps { Thresholds }
import ./usage { Usage }
import ./word_list { Word }

// Each list has the positions of lessons, in order.
pub type Timeline {
  pub readonly taught: List<Size>,
  pub readonly seen: List<Size>,
  pub readonly retired: List<Size>,
}

pub fn Timeline.of(word: Word, usage: Usage) -> Timeline {
  Timeline {
    taught: usage.lessons_with(word, :taught),
    seen: usage.lessons_with(word),
    retired: usage.lessons_retiring(word),
  }
}

// Returns the last lesson up to `at` that teaches the word. That one starts it afresh.
pub fn Timeline.fresh_start(self, at: Int) -> Size? { between(@taught, 0, at).last() }

// Returns the lessons whose `retire:` lines would each excuse a gap that follows the lesson at
// `after`. The word is still resting from each, and has been missing too briefly until then.
pub fn Timeline.retirements(self, after: Int, longest_gap: Size) -> [Size] {
  start = @fresh_start(after) else return []
  between(@retired, start, after + longest_gap)
}

// Returns the lessons up to `at` that have had the word since the last one that taught it.
pub fn Timeline.repeats(self, at: Int) -> [Size] {
  start = @fresh_start(at) else return []
  between(@seen, start + 1, at)
}

// Returns the excuse for a long gap that follows the lesson at `after`.
pub fn Timeline.excuse(self, after: Int, thresholds: Thresholds) -> Excuse? {
  if @retirements(after, thresholds.longest_gap).first() is some(at) { return :retired(at) }

  // The lesson that taught it counts too.
  if 1 + @repeats(after).size >= (try thresholds.learned) { :learned } else { none }
}

// Returns the positions from `first` to `last`, including both.
pub fn between(sorted: [Size], first: Int, last: Int) -> [Size] {
  so_far = sorted[..sorted.partition_point(at => at <= last)]
  so_far[so_far.partition_point(at => at < first)..]
}
