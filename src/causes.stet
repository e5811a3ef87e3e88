// Tells which findings are new since the last review, and which changes brought each one about.
part lost_excuses

import ./changes { Change, Changes }
import ./gaps { Gap, Stretch }
import ./lessons { Lesson }
import ./premature { Premature }
import ./review { Finding, Review }
import ./timeline { Timeline, between }
import ./word_list { Word }

pub type Origin =
  | carried_over(Size)  // its position among the earlier findings
  | caused_by(List<Change>)

// Two reviews side by side. `was` is always a position in the earlier one, and `at` in the later.
pub type Comparison {
  before: read Review,
  after: read Review,
  changes: read Changes,
  // The positions of the earlier findings. One that was excused isn't here, as it counts as mended.
  old_premature: Map<(Size, Text), Size>,
  old_gaps: Map<Word, List<(Stretch, Size)>>,
  excused_gaps: Map<Word, List<Stretch>>,
}
  claim every (was, form), index in @old_premature { is_use(@before.findings, index, was, form) }
  claim every finding in @before.findings {
    if finding is :premature(early) { @old_premature.has((early.lesson, early.form)) }
  }

spec fn is_use(findings: [Finding], index: Int, lesson: Size?, form: Text) -> Bool {
  0 <= index < findings.size
    and findings[index] is :premature(early)
    and lesson == early.lesson
    and early.form == form
}

pub fn Comparison.of(before: Review, after: Review, changes: Changes) -> Comparison {
  var old_premature = Map<(Size, Text), Size>(), old_gaps = Map<Word, List<(Stretch, Size)>>()
  for index, finding in before.findings {
    match finding {
      :premature(early) => old_premature[(early.lesson, early.form)] = index
      :gap(gap) => old_gaps.get_or_insert(gap.word, []).push((gap.stretch, index))
    }
  }

  var excused_gaps = Map<Word, List<Stretch>>()
  for each in before.excused {
    if each.finding is :gap(gap) { excused_gaps.get_or_insert(gap.word, []).push(gap.stretch) }
  }

  Comparison { before, after, changes, old_premature, old_gaps, excused_gaps }
}

pub fn Comparison.origin(self, finding: Finding) -> Origin {
  // A premature use is old just when it was reported for the same lesson before, and it's then
  // given that one.
  claim if finding is :premature(early) {
    match result {
      :carried_over(index) =>
        is_use(@before.findings, index, @changes.was_at[early.lesson], early.form)
      :caused_by(_) => every index in 0..@before.findings.size {
        not is_use(@before.findings, index, @changes.was_at[early.lesson], early.form)
      }
    }
  }

  match finding {
    :premature(early) => {
      if @changes.was_at[early.lesson] is some(was)
          and @old_premature.get((was, early.form)) is some(index) {
        return :carried_over(index)
      }

      :caused_by(@premature_causes(early))
    }
    :gap(gap) => {
      old_words = @earlier_words(gap.word)
      if @earlier_gap(gap.stretch, old_words) is some(index) { return :carried_over(index) }
      :caused_by(@gap_causes(gap, old_words))
    }
  }
}

// The form may be new to the lesson, each lesson that had taught it in time no longer does, and any
// excuse that it had is gone.
fn Comparison.premature_causes(self, early: Premature) -> List<Change> {
  var causes = List<Change>()
  was = @changes.was_at[early.lesson]
  match was {
    none => causes.push(:added(early.lesson))
    some(old_at) => if not @before.lessons[old_at].forms.has(early.form) {
      causes.push(:edited(early.lesson))
    }
  }

  reach = was else @anchor_before(early.lesson)
  linked = @before.list.words_with([early.form]).join([])
  for teacher in @before.usage.lessons_with(linked, :taught) {
    if teacher <= reach { causes.append(@why_not_taught(teacher, linked, early)) }
  }

  causes.append(@why_not_excused(early.form, linked, @before.known, @after.known, :known_edited))

  // A preview excused nothing until its lesson had the form.
  had = match was {
    some(old_at) if @before.lessons[old_at].forms.has(early.form) =>
      @before.lessons[old_at].previewed
    else => Set<Text>()
  }

  has = @after.lessons[early.lesson].previewed
  causes + @why_not_excused(early.form, linked, had, has, :edited(early.lesson))
}

// Some text used to excuse the forms in `had`, and now has those in `has`. If the old list
// links either to the premature form, returns the text's edit, the list's or both.
fn Comparison.why_not_excused(
  self,
  form: Text,
  linked: [Text],
  had: Set<Text>,
  has: Set<Text>,
  text_edited: Change,
) -> List<Change> {
  was_excused = linked.any(other => had.has(other))
  old_list_would_do = linked.any(other => has.has(other))
  if not was_excused and not old_list_would_do { return [] }

  // Both edits are blamed if it took both, or if either was enough.
  old_text_would_do = @after.list.words_with([form]).join([]).any(other => had.has(other))
  if old_list_would_do == old_text_would_do { return [text_edited, :list_edited] }
  if old_list_would_do { [:list_edited] } else { [text_edited] }
}

// `linked` has every form that the earlier list linked to the premature one.
fn Comparison.why_not_taught(
  self,
  teacher: Size,
  linked: [Text],
  early: Premature,
) -> List<Change> {
  at = @changes.now_at[teacher] else return [:removed(teacher)]
  var causes = List<Change>()
  lesson = @after.lessons[at]
  if not @would_teach(lesson, early.form) {
    // If the old list would still do, and so would the old text, it took both edits.
    needed_list = linked.any(form => lesson.teaches(form))
    if not needed_list or @would_teach(@before.lessons[teacher], early.form) {
      causes.push(:edited(at))
    }

    if needed_list { causes.push(:list_edited) }
  }

  if at > early.lesson { causes.append(@why_swapped(early.lesson, at)) }
  causes
}

// Whether the lesson teaches the form under the present list.
fn Comparison.would_teach(self, lesson: Lesson, form: Str) -> Bool {
  lesson.forms.any((other, mention) => mention.is_taught and @after.list.links(other, form))
}

// Returns the moves that put `first` before `second`. If both were moved, and one move was enough
// by itself, the other is only blamed if it was too.
fn Comparison.why_swapped(self, first: Size, second: Size) -> List<Change> {
  both = @arrival(second) + @arrival(first)
  if both.size < 2 { return both }
  (some(first_was), some(second_was)) =
    (@changes.was_at[first], @changes.was_at[second]) else return both
  match (@anchor_before(first) < second_was, @anchor_after(second) > first_was) {
    (true, false) => [:moved(first)]
    (false, true) => [:moved(second)]
    else => both
  }
}

// Returns what a word was under the earlier list. Sharing a form isn't enough, since a form may be
// on two lines, and one of those words mustn't take over the other's gaps.
fn Comparison.earlier_words(self, word: Word) -> List<Word> {
  sharing = @before.list.words_with(word)
  if sharing.first_where(other => has_same_forms(other, word)) is some(same) { return [same] }
  sharing.filter(other => not @after.list.words_with(other).any(now => has_same_forms(now, other)))
}

fn has_same_forms(a: Word, b: Word) -> Bool { a == b or a.sorted() == b.sorted() }

// A gap isn't new if it has the same ends as before, however it has grown between them, or if it's
// what remains of a gap that was at least as long. But one that has lost its excuse always is.
fn Comparison.earlier_gap(self, stretch: Stretch, old_words: [Word]) -> Size? {
  candidates = old_words.flat_map(word => {
    if @was_excused(word, stretch) { [] } else { copy (@old_gaps.get(word) else []) }
  })

  ends = @old_ends(stretch)
  same = candidates.first_where(((old_stretch, _)) => old_stretch == ends)
    else candidates.first_where(((old_stretch, _)) => {
      old_stretch.length() >= stretch.length()
        and @overlap(old_stretch, stretch) > @after.thresholds.longest_gap
    })

  same?.1
}

// Returns how many of a stretch's lessons were in an earlier one.
fn Comparison.overlap(self, old_stretch: Stretch, stretch: Stretch) -> Int {
  @changes.was_at[stretch.last_seen + 1..stretch.until].count(
    was => was is some(old_at) and old_stretch.last_seen < old_at < old_stretch.until
  )
}

// Returns where the two ends of a stretch were, if both were there and in that order.
fn Comparison.old_ends(self, stretch: Stretch) -> Stretch? {
  last_seen = try @changes.was_at[stretch.last_seen]
  until = try (@changes.was_at.get(stretch.until) else some(@before.lessons.size))
  if last_seen < until { Stretch { last_seen, until } } else { none }
}

fn Comparison.gap_causes(self, gap: Gap, old_words: [Word]) -> List<Change> {
  // If the lessons would have this gap under the old list too, and no excuse, the list isn't to
  // blame.
  unchanged = old_words.first_where(word => {
    gaps.of_word(word, @after.lessons, @after.usage, @after.thresholds.longest_gap).has(gap.stretch)
      and Timeline.of(word, @after.lessons, @after.usage)
          .excuse(gap.stretch.last_seen, @after.thresholds)
        is none
  })

  var causes: List<Change> = if unchanged is none { [:list_edited] } else { [] }
  word = unchanged else gap.word

  // If the gap was there already, all that matters is what took its excuse away.
  if @old_ends(gap.stretch) is some(ends)
      and (if unchanged is none { old_words } else { [word] }).any(
        each => @was_excused(each, gap.stretch)
      ) {
    return causes + @why_gap_not_excused(word, gap.stretch, ends.last_seen)
  }

  (low, high) = @old_span(gap.stretch)
  if not @before.usage.lessons_with(word, :taught).any(was => was <= low) {
    causes.append(@why_taught(word, gap.stretch, low, high))
  }

  causes.append(@lost_practice(word, gap.stretch, low, high))
  causes.append(@why_gap_not_excused(word, gap.stretch, low))

  // Lessons that were put into the gap are only blamed if it took them to make it a long one, or
  // to make it more than what's left of an earlier one.
  var inserted = List<Change>()
  for at in gap.stretch.last_seen + 1..gap.stretch.until {
    if not (@changes.was_at[at] is some(was) and low < was < high) { inserted.append(@arrival(at)) }
  }

  if inserted.is_empty() { return causes }
  rest = gap.stretch.length() - inserted.size
  was_a_gap = @old_gaps.get(word) is some(earlier)
    and earlier.any(((old_stretch, _)) => @overlap(old_stretch, gap.stretch) >= rest)
  if causes.is_empty() or rest <= @after.thresholds.longest_gap or was_a_gap {
    causes.append(inserted)
  }

  causes
}

// Returns the earlier positions between which a stretch lay. Those are the nearest lessons that
// have stayed, unless the stretch was moved in one piece.
fn Comparison.old_span(self, stretch: Stretch) -> (Int, Int) {
  if @old_ends(stretch) is some(ends)
      and not @changes.stayed[stretch.last_seen..min(stretch.until + 1, @after.lessons.size)].has(
        true
      )
      and not @changes.now_at[ends.last_seen..ends.until].any(
        at => at is some(now) and @changes.stayed[now]
      ) {
    return (ends.last_seen, ends.until)
  }

  (@anchor_before(stretch.last_seen), @anchor_after(stretch.until))
}

// The word hadn't been taught by the start of the stretch, and now it has.
fn Comparison.why_taught(self, word: Word, stretch: Stretch, low: Int, high: Int) -> List<Change> {
  teachers = @after.usage.lessons_with(word, :taught).filter(at => at <= stretch.last_seen)
  old_teachers = teachers.filter(at => @taught_before(at, word))

  // If the stretch was moved past a teacher, the others make no difference.
  if old_teachers.any(at => @changes.stayed[at]) { return @arrival(stretch.last_seen) }

  // Otherwise the teachers have changed, though the stretch may have had to come to them too.
  has_come = teachers[0] < stretch.last_seen
    and @changes.was_at[stretch.last_seen] is some(was)
    and was < @anchor_before(teachers[0])
  moves: List<Change> = if has_come { @arrival(stretch.last_seen) } else { [] }

  // One that has come forward out of the stretch is enough, and is blamed as lost practice.
  if old_teachers.any(at => @changes.was_at[at] is some(was) and was < high) { return moves }

  // The gap needs the lesson that it follows, so if that one teaches the word, it's enough too.
  if teachers.has(stretch.last_seen) {
    return @why_teacher(stretch.last_seen, word, stretch.last_seen, low)
  }

  teachers.flat_map(at => @why_teacher(at, word, stretch.last_seen, low)) + moves
}

// Returns what made this lesson teach the word in time for a stretch that follows `last_seen`.
fn Comparison.why_teacher(self, at: Size, word: Word, last_seen: Size, low: Int) -> List<Change> {
  was = @changes.was_at[at] else return [:added(at)]
  edits: List<Change> = if @taught_before(at, word) { [] } else { [:edited(at)] }
  if was <= low { return edits }
  is_swapped = @changes.was_at[last_seen] is some(start) and start < was
  edits + if is_swapped { @why_swapped(at, last_seen) } else { @arrival(at) }
}

fn Comparison.taught_before(self, at: Size, word: Word) -> Bool {
  @changes.was_at[at] is some(was) and word.any(form => @before.lessons[was].teaches(form))
}

// Returns what became of the lessons that had kept the word in practice there.
fn Comparison.lost_practice(
  self,
  word: Word,
  stretch: Stretch,
  low: Int,
  high: Int,
) -> List<Change> {
  var causes = List<Change>()
  for was in @before.usage.lessons_with(word) {
    was_inside = low < was < high
    match @changes.now_at[was] {
      none => if was_inside { causes.push(:removed(was)) }
      some(at) => if stretch.last_seen < at < stretch.until {
        causes.push(:edited(at))
      } else if was_inside {
        causes.append(@arrival(at))
      }
    }
  }

  causes
}

// Returns the change that put a lesson where it is, unless it has stayed there.
fn Comparison.arrival(self, at: Size) -> List<Change> {
  if @changes.stayed[at] { return [] }
  if @changes.was_at[at] is none { [:added(at)] } else { [:moved(at)] }
}

// Returns the earlier position of the last lesson up to `at` that has stayed, or -1.
fn Comparison.anchor_before(self, at: Size) -> Int {
  found = @changes.stayed[..at + 1].find_last_where(stayed => stayed) else return -1
  @changes.was_at[found] else panic("a lesson that stayed was there before")
}

// The same for the first one from `at` on, or else the earlier number of lessons.
fn Comparison.anchor_after(self, at: Size) -> Int {
  found = @changes.stayed[at..].find(true) else return @before.lessons.size
  @changes.was_at[at + found] else panic("a lesson that stayed was there before")
}
