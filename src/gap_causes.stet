// Tells whether a gap is new, and which changes opened it.
part of causes

// Returns what a word was under the earlier list. Sharing a form isn't enough, since a form may be
// on two lines, and one of those words mustn't take over the other's gaps.
fn Comparison.earlier_words(self, word: Word) -> List<Word> {
  sharing = @before.list.words_with(word)
  if sharing.first_where(other => has_same_forms(other, word)) is some(same) { return [same] }
  sharing.filter(other => not @after.list.words_with(other).any(now => has_same_forms(now, other)))
}

fn has_same_forms(a: Word, b: Word) -> Bool { a == b or a.sorted() == b.sorted() }

// A gap isn't new if it has the same ends as before, however it has grown between them, or if it's
// what remains of a gap that was at least as long. But one that has lost its excuse always is.
fn Comparison.earlier_gap(self, stretch: Stretch, old_words: [Word]) -> Size? {
  candidates = old_words.flat_map(word => {
    if @was_excused(word, stretch) { [] } else { copy (@old_gaps.get(word) else []) }
  })

  ends = @old_ends(stretch)
  same = candidates.first_where(((old_stretch, _)) => old_stretch == ends)
    else candidates.first_where(((old_stretch, _)) => {
      old_stretch.length() >= stretch.length()
        and @overlap(old_stretch, stretch) > @after.thresholds.longest_gap
    })

  same?.1
}

// Returns how many of a stretch's lessons were in an earlier one.
fn Comparison.overlap(self, old_stretch: Stretch, stretch: Stretch) -> Int {
  @changes.was_at[stretch.last_seen + 1..stretch.until].count(
    was => was is some(old_at) and old_stretch.last_seen < old_at < old_stretch.until
  )
}

// Returns where the two ends of a stretch were, if both were there and in that order.
fn Comparison.old_ends(self, stretch: Stretch) -> Stretch? {
  last_seen = try @changes.was_at[stretch.last_seen]
  until = try (@changes.was_at.get(stretch.until) else some(@before.lessons.size))
  if last_seen < until { Stretch { last_seen, until } } else { none }
}

// The two earlier positions between which a gap's lessons lay. They may be -1 and the number of
// lessons, for the two ends of the curriculum.
data OldPlace { start: Int, end: Int }

fn OldPlace.has(self, was: Size) -> Bool { @start < was < @end }

// A gap that wasn't reported before, with what's known of its past.
data NewGap {
  word: read Word,  // as the earlier list had it, unless the list is to blame
  stretch: Stretch,
  old_place: OldPlace,
  is_list_to_blame: Bool,
  was_excused: Bool,  // whether it was there already, between the same two ends
}

fn Comparison.gap_causes(self, found: Gap, old_words: [Word]) -> List<Change> {
  gap = @new_gap(found, old_words)
  list: List<Change> = if gap.is_list_to_blame { [:list_edited] } else { [] }

  // If the gap was there already, all that matters is what took its excuse away.
  if gap.was_excused { return list + @why_gap_not_excused(gap) }

  causes = list + @why_taught(gap) + @lost_practice(gap) + @why_gap_not_excused(gap)
  causes + @lessons_put_in(gap, has_other_causes: not causes.is_empty())
}

// The list is to blame, unless the gap would be reported under the earlier list too.
fn Comparison.new_gap(self, gap: Gap, old_words: [Word]) -> NewGap {
  stretch = gap.stretch
  if old_words.first_where(word => @would_report(word, stretch)) is some(word) {
    was_excused = @was_excused(word, stretch)
    old_place = @old_place(stretch, was_excused)
    return NewGap { word, stretch, old_place, is_list_to_blame: false, was_excused }
  }

  was_excused = old_words.any(word => @was_excused(word, stretch))
  old_place = @old_place(stretch, was_excused)
  NewGap { word: gap.word, stretch, old_place, is_list_to_blame: true, was_excused }
}

// Whether the present lessons leave the word with this gap, and with no excuse for it.
fn Comparison.would_report(self, word: Word, stretch: Stretch) -> Bool {
  (lessons, thresholds) = (@after.lessons[..], @after.thresholds)
  gaps.of_word(word, lessons, @after.usage, thresholds.longest_gap).has(stretch)
    and Timeline.of(word, lessons, @after.usage).excuse(stretch.last_seen, thresholds) is none
}

// A stretch lay between the nearest lessons that have stayed. But if it was a gap already, or was
// moved in one piece, it lay between its own two ends.
fn Comparison.old_place(self, stretch: Stretch, was_excused: Bool) -> OldPlace {
  if @old_ends(stretch) is some(ends) and (was_excused or @was_moved_whole(stretch, ends)) {
    return OldPlace { start: ends.last_seen, end: ends.until }
  }

  OldPlace { start: @anchor_before(stretch.last_seen), end: @anchor_after(stretch.until) }
}

// Whether no lesson has stayed, either where the stretch is or where it was.
fn Comparison.was_moved_whole(self, stretch: Stretch, old_ends: Stretch) -> Bool {
  end = min(stretch.until + 1, @after.lessons.size)
  not @changes.stayed[stretch.last_seen..end].has(true)
    and not @changes.now_at[old_ends.last_seen..old_ends.until].any(
      at => at is some(now) and @changes.stayed[now]
    )
}

// If the word hadn't been taught by the start of the gap, returns why it now has.
fn Comparison.why_taught(self, gap: NewGap) -> List<Change> {
  if @before.usage.lessons_with(gap.word, :taught).any(was => was <= gap.old_place.start) {
    return []
  }

  last_seen = gap.stretch.last_seen
  teachers = @after.usage.lessons_with(gap.word, :taught).filter(at => at <= last_seen)
  old_teachers = teachers.filter(at => @taught_before(at, gap.word))

  // If the stretch was moved past a teacher, the others make no difference.
  if old_teachers.any(at => @changes.stayed[at]) { return @arrival(last_seen) }

  // Otherwise the teachers have changed, though the stretch may have had to come to them too.
  has_come = teachers[0] < last_seen and @was_ahead(last_seen, @anchor_before(teachers[0]))
  moves: List<Change> = if has_come { @arrival(last_seen) } else { [] }

  // One that has come forward out of the stretch is enough, and is blamed as lost practice.
  if old_teachers.any(at => @was_ahead(at, gap.old_place.end)) { return moves }

  // The gap needs the lesson that it follows, so if that one teaches the word, it's enough too.
  if teachers.has(last_seen) { return @why_teacher(last_seen, gap) }
  teachers.flat_map(at => @why_teacher(at, gap)) + moves
}

// Returns what made this lesson teach the word in time for the gap.
fn Comparison.why_teacher(self, at: Size, gap: NewGap) -> List<Change> {
  was = @changes.was_at[at] else return [:added(at)]
  edits: List<Change> = if @taught_before(at, gap.word) { [] } else { [:edited(at)] }
  if was <= gap.old_place.start { return edits }
  last_seen = gap.stretch.last_seen
  edits + if @was_ahead(last_seen, was) { @why_swapped(at, last_seen) } else { @arrival(at) }
}

fn Comparison.taught_before(self, at: Size, word: Word) -> Bool {
  @changes.was_at[at] is some(was) and word.any(form => @before.lessons[was].teaches(form))
}

// Whether the lesson at `at` used to come before this earlier position.
fn Comparison.was_ahead(self, at: Size, was: Int) -> Bool {
  @changes.was_at[at] is some(old_at) and old_at < was
}

// Returns what became of the lessons that had kept the word in practice there.
fn Comparison.lost_practice(self, gap: NewGap) -> List<Change> {
  var causes = List<Change>()
  for was in @before.usage.lessons_with(gap.word) {
    match @changes.now_at[was] {
      none => if gap.old_place.has(was) { causes.push(:removed(was)) }
      some(at) => if gap.stretch.last_seen < at < gap.stretch.until {
        causes.push(:edited(at))
      } else if gap.old_place.has(was) {
        causes.append(@arrival(at))
      }
    }
  }

  causes
}

// Lessons that were put into the gap are only blamed if nothing else is, or if it took them to make
// it a long one, or to make it more than what's left of an earlier one.
fn Comparison.lessons_put_in(self, gap: NewGap, has_other_causes: Bool) -> List<Change> {
  var inserted = List<Change>()
  for at in gap.stretch.last_seen + 1..gap.stretch.until {
    was_there = @changes.was_at[at] is some(was) and gap.old_place.has(was)
    if not was_there { inserted.append(@arrival(at)) }
  }

  if inserted.is_empty() or not has_other_causes { return inserted }
  rest = gap.stretch.length() - inserted.size
  was_a_gap = @old_gaps.get(gap.word) is some(earlier)
    and earlier.any(((old_stretch, _)) => @overlap(old_stretch, gap.stretch) >= rest)
  if rest <= @after.thresholds.longest_gap or was_a_gap { inserted } else { [] }
}
