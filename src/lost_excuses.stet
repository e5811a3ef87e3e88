// Tells which changes took away the excuse for a gap.
part of causes

// A word's gap that's reported now, and the earlier position that it began after.
data Lapse { word: read Word, after: Size, start: Int, timeline: Timeline }

// Whether the word had a gap between the same two ends, and that was excused.
fn Comparison.was_excused(self, word: Word, stretch: Stretch) -> Bool {
  @excused_gaps.get(word) is some(earlier)
    and @old_ends(stretch) is some(ends)
    and earlier.has(ends)
}

// Returns what became of the excuses that a gap after the earlier position `start` would have had.
fn Comparison.why_gap_not_excused(self, word: Word, stretch: Stretch, start: Int) -> List<Change> {
  thresholds = @after.thresholds
  earlier = Timeline.of(word, @before.usage)
  if earlier.excuse(start, thresholds) is none { return [] }

  lapse = Lapse { word, after: stretch.after, start, timeline: Timeline.of(word, @after.usage) }
  retirements = earlier.retirements(start, thresholds.longest_gap)
  causes = decisive(retirements.map(was => @why_no_rest(was, lapse)), 1)

  // The lesson that taught the word counts too, and there's always one.
  needed = (thresholds.learned else return causes) - 1
  causes + decisive(earlier.repeats(start).map(was => @why_not_counted(was, lapse)), needed)
}

// An excuse took `needed` of some lessons, and for each of those these are the changes that stopped
// it from counting. If any were enough by themselves, the rest aren't blamed.
fn decisive(losses: [List<Change>], needed: Int) -> List<Change> {
  if losses.size < needed { return [] }
  var counts = Map<Change, Int>()
  for changes in losses {
    for change in Set.of(changes) { counts.increment(change) }
  }

  enough = counts.keys().filter(change => losses.size - counts[change] < needed)
  if enough.is_empty() { counts.keys() } else { enough }
}

// Returns why a lesson that retired the word in time no longer excuses the gap.
fn Comparison.why_no_rest(self, was: Size, lapse: Lapse) -> List<Change> {
  at = @changes.now_at[was] else return @why_gone(was, lapse)
  var causes: List<Change> = if lapse.timeline.retired.has(at) { [] } else { [:edited(at)] }
  for teacher in between(lapse.timeline.taught, at + 1, lapse.after) {
    causes.append(@why_afresh(teacher, was, at, lapse))
  }

  if at - lapse.after > @after.thresholds.longest_gap { causes.append(@why_late(was, at, lapse)) }
  causes
}

// Returns why a lesson that had the word no longer counts toward its being learned.
fn Comparison.why_not_counted(self, was: Size, lapse: Lapse) -> List<Change> {
  at = @changes.now_at[was] else return @why_gone(was, lapse)
  var causes: List<Change> = if between(lapse.timeline.seen, at, at).is_empty() {
    [:edited(at)]
  } else {
    []
  }

  for teacher in between(lapse.timeline.taught, at, lapse.after) {
    causes.append(@why_afresh(teacher, was, at, lapse))
  }

  if at > lapse.after { causes.append(@why_swapped(lapse.after, at)) }
  causes
}

// A lesson was taken out, but a teacher that has come after its place would have been enough too.
fn Comparison.why_gone(self, was: Size, lapse: Lapse) -> List<Change> {
  var causes: List<Change> = [:removed(was)]
  for teacher in between(lapse.timeline.taught, 0, lapse.after) {
    if @anchor_after(teacher) > was {
      causes.append(@why_teacher(teacher, lapse.word, lapse.after, lapse.start))
    }
  }

  causes
}

// Returns what made `teacher` start the word afresh between the lesson at `at` and the gap.
fn Comparison.why_afresh(self, teacher: Size, was: Size, at: Size, lapse: Lapse) -> List<Change> {
  causes = @why_teacher(teacher, lapse.word, lapse.after, lapse.start)
  was_ahead = @changes.was_at[teacher] is some(old_at) and old_at < was
  if was_ahead { causes + @why_swapped(at, teacher) } else { causes }
}

// Returns what put too many lessons between the start of the gap and the one that retires the word.
// Lessons that were put there are only blamed if it took them.
fn Comparison.why_late(self, was: Size, at: Size, lapse: Lapse) -> List<Change> {
  var moves: List<Change> = if was <= lapse.start { @why_swapped(lapse.after, at) } else { [] }
  var inserted = List<Change>()
  for other in lapse.after + 1..at {
    match @changes.was_at[other] {
      some(old_at) if lapse.start < old_at < was => {}
      // One of the two was moved past this lesson.
      some(old_at) if @changes.stayed[other] =>
        moves.append(@arrival(if old_at <= lapse.start { lapse.after } else { at }))
      else => inserted.append(@arrival(other))
    }
  }

  if at - lapse.after - inserted.size > @after.thresholds.longest_gap {
    moves
  } else {
    moves + inserted
  }
}
