// Tells whether a gap is new, and which changes opened it.
part of causes

// Returns what a word was under the earlier list. Sharing a form isn't enough, since a form may be
// on two lines, and one of those words mustn't take over the other's gaps.
fn Comparison.earlier_words(self, word: Word) -> List<Word> {
  sharing = @before.list.words_with(word)
  if sharing.first_where(other => has_same_forms(other, word)) is some(same) { return [same] }
  sharing.filter(other => not @after.list.words_with(other).any(now => has_same_forms(now, other)))
}

fn has_same_forms(a: Word, b: Word) -> Bool { a == b or a.sorted() == b.sorted() }

// A gap isn't new if it has the same ends as before, however it has grown between them, or if it's
// what remains of a gap that was at least as long. But one that has lost its excuse always is.
fn Comparison.earlier_gap(self, stretch: Stretch, old_words: [Word]) -> Size? {
  candidates = old_words.flat_map(word => {
    if @was_excused(word, stretch) { [] } else { copy (@old_gaps.get(word) else []) }
  })

  ends = @old_ends(stretch)
  same = candidates.first_where(((old_stretch, _)) => old_stretch == ends)
    else candidates.first_where(((old_stretch, _)) => {
      old_stretch.length() >= stretch.length()
        and @overlap(old_stretch, stretch) > @after.thresholds.longest_gap
    })

  same?.1
}

// Returns how many of a stretch's lessons were in an earlier one.
fn Comparison.overlap(self, old_stretch: Stretch, stretch: Stretch) -> Int {
  @changes.was_at[stretch.last_seen + 1..stretch.until].count(
    was => was is some(old_at) and old_stretch.last_seen < old_at < old_stretch.until
  )
}

// Returns where the two ends of a stretch were, if both were there and in that order.
fn Comparison.old_ends(self, stretch: Stretch) -> Stretch? {
  last_seen = try @changes.was_at[stretch.last_seen]
  until = try (@changes.was_at.get(stretch.until) else some(@before.lessons.size))
  if last_seen < until { Stretch { last_seen, until } } else { none }
}

fn Comparison.gap_causes(self, gap: Gap, old_words: [Word]) -> List<Change> {
  // If the lessons would have this gap under the old list too, and no excuse, the list isn't to
  // blame.
  unchanged = old_words.first_where(word => {
    gaps.of_word(word, @after.lessons, @after.usage, @after.thresholds.longest_gap).has(gap.stretch)
      and Timeline.of(word, @after.lessons, @after.usage)
          .excuse(gap.stretch.last_seen, @after.thresholds)
        is none
  })

  var causes: List<Change> = if unchanged is none { [:list_edited] } else { [] }
  word = unchanged else gap.word

  // If the gap was there already, all that matters is what took its excuse away.
  if @old_ends(gap.stretch) is some(ends)
      and (if unchanged is none { old_words } else { [word] }).any(
        each => @was_excused(each, gap.stretch)
      ) {
    return causes + @why_gap_not_excused(word, gap.stretch, ends.last_seen)
  }

  (low, high) = @old_span(gap.stretch)
  if not @before.usage.lessons_with(word, :taught).any(was => was <= low) {
    causes.append(@why_taught(word, gap.stretch, low, high))
  }

  causes.append(@lost_practice(word, gap.stretch, low, high))
  causes.append(@why_gap_not_excused(word, gap.stretch, low))

  // Lessons that were put into the gap are only blamed if it took them to make it a long one, or
  // to make it more than what's left of an earlier one.
  var inserted = List<Change>()
  for at in gap.stretch.last_seen + 1..gap.stretch.until {
    if not (@changes.was_at[at] is some(was) and low < was < high) { inserted.append(@arrival(at)) }
  }

  if inserted.is_empty() { return causes }
  rest = gap.stretch.length() - inserted.size
  was_a_gap = @old_gaps.get(word) is some(earlier)
    and earlier.any(((old_stretch, _)) => @overlap(old_stretch, gap.stretch) >= rest)
  if causes.is_empty() or rest <= @after.thresholds.longest_gap or was_a_gap {
    causes.append(inserted)
  }

  causes
}

// Returns the earlier positions between which a stretch lay. Those are the nearest lessons that
// have stayed, unless the stretch was moved in one piece.
fn Comparison.old_span(self, stretch: Stretch) -> (Int, Int) {
  if @old_ends(stretch) is some(ends)
      and not @changes.stayed[stretch.last_seen..min(stretch.until + 1, @after.lessons.size)].has(
        true
      )
      and not @changes.now_at[ends.last_seen..ends.until].any(
        at => at is some(now) and @changes.stayed[now]
      ) {
    return (ends.last_seen, ends.until)
  }

  (@anchor_before(stretch.last_seen), @anchor_after(stretch.until))
}

// The word hadn't been taught by the start of the stretch, and now it has.
fn Comparison.why_taught(self, word: Word, stretch: Stretch, low: Int, high: Int) -> List<Change> {
  teachers = @after.usage.lessons_with(word, :taught).filter(at => at <= stretch.last_seen)
  old_teachers = teachers.filter(at => @taught_before(at, word))

  // If the stretch was moved past a teacher, the others make no difference.
  if old_teachers.any(at => @changes.stayed[at]) { return @arrival(stretch.last_seen) }

  // Otherwise the teachers have changed, though the stretch may have had to come to them too.
  has_come = teachers[0] < stretch.last_seen
    and @changes.was_at[stretch.last_seen] is some(was)
    and was < @anchor_before(teachers[0])
  moves: List<Change> = if has_come { @arrival(stretch.last_seen) } else { [] }

  // One that has come forward out of the stretch is enough, and is blamed as lost practice.
  if old_teachers.any(at => @changes.was_at[at] is some(was) and was < high) { return moves }

  // The gap needs the lesson that it follows, so if that one teaches the word, it's enough too.
  if teachers.has(stretch.last_seen) {
    return @why_teacher(stretch.last_seen, word, stretch.last_seen, low)
  }

  teachers.flat_map(at => @why_teacher(at, word, stretch.last_seen, low)) + moves
}

// Returns what made this lesson teach the word in time for a stretch that follows `last_seen`.
fn Comparison.why_teacher(self, at: Size, word: Word, last_seen: Size, low: Int) -> List<Change> {
  was = @changes.was_at[at] else return [:added(at)]
  edits: List<Change> = if @taught_before(at, word) { [] } else { [:edited(at)] }
  if was <= low { return edits }
  is_swapped = @changes.was_at[last_seen] is some(start) and start < was
  edits + if is_swapped { @why_swapped(at, last_seen) } else { @arrival(at) }
}

fn Comparison.taught_before(self, at: Size, word: Word) -> Bool {
  @changes.was_at[at] is some(was) and word.any(form => @before.lessons[was].teaches(form))
}

// Returns what became of the lessons that had kept the word in practice there.
fn Comparison.lost_practice(
  self,
  word: Word,
  stretch: Stretch,
  low: Int,
  high: Int,
) -> List<Change> {
  var causes = List<Change>()
  for was in @before.usage.lessons_with(word) {
    was_inside = low < was < high
    match @changes.now_at[was] {
      none => if was_inside { causes.push(:removed(was)) }
      some(at) => if stretch.last_seen < at < stretch.until {
        causes.push(:edited(at))
      } else if was_inside {
        causes.append(@arrival(at))
      }
    }
  }

  causes
}
