// Tells which changes took an excuse away, first from a premature use and then from a gap.
part of causes

// Returns what stopped the form from being known or previewed. `linked` has every form that the
// earlier list linked to it.
fn Comparison.why_use_not_excused(self, early: Premature, linked: [Text]) -> List<Change> {
  causes = @why_not_reached(early.form, linked, @before.known, @after.known, :known_edited)

  // A preview excused nothing until its lesson had the form.
  had = match @changes.was_at[early.lesson] {
    some(was) if @before.lessons[was].forms.has(early.form) => @before.lessons[was].previewed
    else => Set<Text>()
  }

  has = @after.lessons[early.lesson].previewed
  causes + @why_not_reached(early.form, linked, had, has, :edited(early.lesson))
}

// Some text used to excuse the forms in `had`, and now has those in `has`. If the old list
// links either to the premature form, returns the text's edit, the list's or both.
fn Comparison.why_not_reached(
  self,
  form: Text,
  linked: [Text],
  had: Set<Text>,
  has: Set<Text>,
  text_edited: Change,
) -> List<Change> {
  was_excused = linked.any(other => had.has(other))
  old_list_would_do = linked.any(other => has.has(other))
  if not was_excused and not old_list_would_do { return [] }

  // Both edits are blamed if it took both, or if either was enough.
  old_text_would_do = @after.list.words_with([form]).join([]).any(other => had.has(other))
  if old_list_would_do == old_text_would_do { return [text_edited, :list_edited] }
  if old_list_would_do { [:list_edited] } else { [text_edited] }
}

// A gap that's reported now, and that would have been excused before.
data Lapse {
  gap: NewGap,
  was_moved: Bool,  // whether it has left its old place among the lessons that stayed
  teacher: Size,    // the last lesson that teaches the word before it
  // What made that lesson teach the word ahead of the gap, if it didn't already.
  teacher_changes: List<Change>,
  timeline: Timeline,
}

// Whether the word had a gap between the same two ends, and that was excused.
fn Comparison.was_excused(self, word: Word, stretch: Stretch) -> Bool {
  @excused_gaps.get(word) is some(earlier)
    and @old_ends(stretch) is some(ends)
    and earlier.has(ends)
}

// Returns what became of the excuses that the gap would have had in its old place.
fn Comparison.why_gap_not_excused(self, gap: NewGap) -> List<Change> {
  (start, thresholds) = (gap.old_place.start, @after.thresholds)
  earlier = Timeline.of(gap.word, @before.lessons, @before.usage)
  if earlier.excuse(start, thresholds) is none { return [] }

  timeline = Timeline.of(gap.word, @after.lessons, @after.usage)
  teacher = timeline.fresh_start(gap.stretch.last_seen) else panic("only a taught word has gaps")
  teacher_changes = @why_teacher(teacher, gap)
  was_moved = @anchor_before(gap.stretch.last_seen) != start
  lapse = Lapse { gap, was_moved, teacher, teacher_changes, timeline }

  // A rest that only began once the word had come back didn't excuse anything here.
  back_at = between(earlier.seen, start + 1, @before.lessons.size).first() else @before.lessons.size
  retirements = earlier.retirements(start, thresholds.longest_gap).filter(was => was < back_at)
  causes = decisive(retirements.map(was => @why_no_rest(was, lapse)), 1)

  // The lesson that taught the word counts too, and there's always one.
  needed = (thresholds.learned else return causes) - 1
  causes + decisive(earlier.repeats(start).map(was => @why_not_counted(was, lapse)), needed)
}

// An excuse took `needed` of some lessons, and for each of those these are the changes that stopped
// it from counting. If any were enough by themselves, the rest aren't blamed.
fn decisive(losses: [List<Change>], needed: Int) -> List<Change> {
  if losses.size < needed { return [] }
  var counts = Map<Change, Int>()
  for changes in losses {
    for change in Set.of(changes) { counts.increment(change) }
  }

  enough = counts.keys().filter(change => losses.size - counts[change] < needed)
  if enough.is_empty() { counts.keys() } else { enough }
}

// Returns why a lesson that retired the word in time no longer excuses the gap. Its own change is
// only blamed if it would still count without that.
fn Comparison.why_no_rest(self, was: Size, lapse: Lapse) -> List<Change> {
  last_seen = lapse.gap.stretch.last_seen
  latest = last_seen + @after.thresholds.longest_gap
  now = @changes.now_at[was]
  if now is some(at) and lapse.teacher <= at <= latest { return [:edited(at)] }
  if @afresh_since(was, lapse) is some(causes) { return causes }
  if @changes.stayed[last_seen] and @place_left_by(was) is some(place) and place > latest {
    return @why_late(was, place, lapse)
  }

  at = now else return @why_gone(was, lapse)
  if at < lapse.teacher { @why_afresh(was, at, lapse) } else { @why_late(was, at, lapse) }
}

// Returns why a lesson that had the word no longer counts toward its being learned, if it doesn't.
fn Comparison.why_not_counted(self, was: Size, lapse: Lapse) -> List<Change> {
  last_seen = lapse.gap.stretch.last_seen
  now = @changes.now_at[was]
  if now is some(at) and lapse.teacher < at <= last_seen {
    return if between(lapse.timeline.seen, at, at).is_empty() { [:edited(at)] } else { [] }
  }

  if @afresh_since(was, lapse) is some(causes) { return causes }
  at = now else return @why_gone(was, lapse)
  if at > last_seen { @why_swapped(last_seen, at) } else { @why_afresh(was, at, lapse) }
}

// Returns the changes that made the word start afresh after this earlier position, if it does. Only
// the lessons that have stayed can tell that.
fn Comparison.afresh_since(self, was: Size, lapse: Lapse) -> List<Change>? {
  if lapse.was_moved or @anchor_before(lapse.teacher) <= was { return none }
  if @was_ahead(lapse.teacher, was) { return lapse.teacher_changes + @arrival(lapse.teacher) }
  lapse.teacher_changes
}

// If a new teacher may have come either side of a lesson that was taken out, both are blamed.
fn Comparison.why_gone(self, was: Size, lapse: Lapse) -> List<Change> {
  if @anchor_after(lapse.teacher) < was { return [:removed(was)] }
  lapse.teacher_changes + [:removed(was)]
}

// For a lesson that was moved or taken out, returns the first position that it could have
// otherwise.
fn Comparison.place_left_by(self, was: Size) -> Size? {
  kept = @changes.now_at[..was + 1].find_last_where(at => at is some(now) and @changes.stayed[now])
    else return 0
  if kept == was { none } else { @changes.now_at[kept].map(at => at + 1) }
}

// Returns what made the teacher start the word afresh between the lesson at `at` and the gap.
fn Comparison.why_afresh(self, was: Size, at: Size, lapse: Lapse) -> List<Change> {
  // If the lesson and an old teacher have swapped, no other teacher was needed.
  for teacher in reverse between(lapse.timeline.taught, at + 1, lapse.teacher) {
    if @was_ahead(teacher, was) and @taught_before(teacher, lapse.gap.word) {
      return @why_swapped(at, teacher)
    }
  }

  if @was_ahead(lapse.teacher, was) {
    return lapse.teacher_changes + @why_swapped(at, lapse.teacher)
  }

  // The lesson may have had to come forward too.
  has_come = not lapse.was_moved and @anchor_after(lapse.teacher) < was
  lapse.teacher_changes + if has_come { @arrival(at) } else { [] }
}

// Returns what put too many lessons between the start of the gap and one that had retired the word.
// Lessons that were put there are only blamed if it took them, and the word isn't resting in them.
fn Comparison.why_late(self, was: Size, at: Size, lapse: Lapse) -> List<Change> {
  (last_seen, old_place) = (lapse.gap.stretch.last_seen, lapse.gap.old_place)
  last = min(at, lapse.gap.stretch.until)
  end = between(lapse.timeline.retired, last_seen, last).first() else last
  var moves: List<Change> = if was <= old_place.start { @why_swapped(last_seen, at) } else { [] }
  var inserted = List<Change>()
  for other in last_seen + 1..end {
    match @changes.was_at[other] {
      some(old_at) if old_place.start < old_at < was => {}
      // One of the two was moved past this lesson.
      some(old_at) if @changes.stayed[other] =>
        moves.append(@arrival(if old_at <= old_place.start { last_seen } else { at }))
      else => inserted.append(@arrival(other))
    }
  }

  if end - last_seen - inserted.size > @after.thresholds.longest_gap {
    moves
  } else {
    moves + inserted
  }
}
