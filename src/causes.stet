// Tells which findings are new since the last review, and which changes brought each one about.
// This file has the premature uses, and what they share with the gaps.
part gap_causes, lost_excuses

import ./changes { Change, Changes }
import ./gaps { Gap, Stretch }
import ./lessons { Lesson }
import ./premature { Premature }
import ./review { Finding, Review }
import ./timeline { Timeline, between }
import ./word_list { Word }

pub type Origin =
  | carried_over(Size)  // its position among the earlier findings
  | caused_by(List<Change>)

// Two reviews side by side. `was` is always a position in the earlier one, and `at` in the later.
pub type Comparison {
  before: read Review,
  after: read Review,
  changes: read Changes,
  // The positions of the earlier findings. One that was excused isn't here, as it counts as mended.
  old_premature: Map<(Size, Text), Size>,
  old_gaps: Map<Word, List<(Stretch, Size)>>,
  excused_gaps: Map<Word, List<Stretch>>,
}
  claim every (was, form), index in @old_premature { is_use(@before.findings, index, was, form) }
  claim every finding in @before.findings {
    if finding is :premature(early) { @old_premature.has((early.lesson, early.form)) }
  }

spec fn is_use(findings: [Finding], index: Int, lesson: Size?, form: Text) -> Bool {
  0 <= index < findings.size
    and findings[index] is :premature(early)
    and lesson == early.lesson
    and early.form == form
}

pub fn Comparison.of(before: Review, after: Review, changes: Changes) -> Comparison {
  var old_premature = Map<(Size, Text), Size>(), old_gaps = Map<Word, List<(Stretch, Size)>>()
  for index, finding in before.findings {
    match finding {
      :premature(early) => old_premature[(early.lesson, early.form)] = index
      :gap(gap) => old_gaps.get_or_insert(gap.word, []).push((gap.stretch, index))
    }
  }

  var excused_gaps = Map<Word, List<Stretch>>()
  for each in before.excused {
    if each.finding is :gap(gap) { excused_gaps.get_or_insert(gap.word, []).push(gap.stretch) }
  }

  Comparison { before, after, changes, old_premature, old_gaps, excused_gaps }
}

pub fn Comparison.origin(self, finding: Finding) -> Origin {
  // A premature use is old just when it was reported for the same lesson before, and it's then
  // given that one.
  claim if finding is :premature(early) {
    match result {
      :carried_over(index) =>
        is_use(@before.findings, index, @changes.was_at[early.lesson], early.form)
      :caused_by(_) => every index in 0..@before.findings.size {
        not is_use(@before.findings, index, @changes.was_at[early.lesson], early.form)
      }
    }
  }

  match finding {
    :premature(early) => {
      if @changes.was_at[early.lesson] is some(was)
          and @old_premature.get((was, early.form)) is some(index) {
        return :carried_over(index)
      }

      :caused_by(@premature_causes(early))
    }
    :gap(gap) => {
      old_words = @earlier_words(gap.word)
      if @earlier_gap(gap.stretch, old_words) is some(index) { return :carried_over(index) }
      :caused_by(@gap_causes(gap, old_words))
    }
  }
}

// The form may be new to the lesson, each lesson that had taught it in time no longer does, and any
// excuse that it had is gone.
fn Comparison.premature_causes(self, early: Premature) -> List<Change> {
  var causes = List<Change>()
  was = @changes.was_at[early.lesson]
  match was {
    none => causes.push(:added(early.lesson))
    some(old_at) => if not @before.lessons[old_at].forms.has(early.form) {
      causes.push(:edited(early.lesson))
    }
  }

  reach = was else @anchor_before(early.lesson)
  linked = @before.list.words_with([early.form]).join([])
  for teacher in @before.usage.lessons_with(linked, :taught) {
    if teacher <= reach { causes.append(@why_not_taught(teacher, linked, early)) }
  }

  causes + @why_use_not_excused(early, linked)
}

// `linked` has every form that the earlier list linked to the premature one.
fn Comparison.why_not_taught(
  self,
  teacher: Size,
  linked: [Text],
  early: Premature,
) -> List<Change> {
  at = @changes.now_at[teacher] else return [:removed(teacher)]
  var causes = List<Change>()
  lesson = @after.lessons[at]
  if not @would_teach(lesson, early.form) {
    // If the old list would still do, and so would the old text, it took both edits.
    needed_list = linked.any(form => lesson.teaches(form))
    if not needed_list or @would_teach(@before.lessons[teacher], early.form) {
      causes.push(:edited(at))
    }

    if needed_list { causes.push(:list_edited) }
  }

  if at > early.lesson { causes.append(@why_swapped(early.lesson, at)) }
  causes
}

// Whether the lesson teaches the form under the present list.
fn Comparison.would_teach(self, lesson: Lesson, form: Str) -> Bool {
  lesson.forms.any((other, mention) => mention.is_taught and @after.list.links(other, form))
}

// Returns the moves that put `first` before `second`. If both were moved, and one move was enough
// by itself, the other is only blamed if it was too.
fn Comparison.why_swapped(self, first: Size, second: Size) -> List<Change> {
  both = @arrival(second) + @arrival(first)
  if both.size < 2 { return both }
  (some(first_was), some(second_was)) =
    (@changes.was_at[first], @changes.was_at[second]) else return both
  match (@anchor_before(first) < second_was, @anchor_after(second) > first_was) {
    (true, false) => [:moved(first)]
    (false, true) => [:moved(second)]
    else => both
  }
}

// Returns the change that put a lesson where it is, unless it has stayed there.
fn Comparison.arrival(self, at: Size) -> List<Change> {
  if @changes.stayed[at] { return [] }
  if @changes.was_at[at] is none { [:added(at)] } else { [:moved(at)] }
}

// Returns the earlier position of the last lesson up to `at` that has stayed, or -1.
fn Comparison.anchor_before(self, at: Size) -> Int {
  found = @changes.stayed[..at + 1].find_last_where(stayed => stayed) else return -1
  @changes.was_at[found] else panic("a lesson that stayed was there before")
}

// The same for the first one from `at` on, or else the earlier number of lessons.
fn Comparison.anchor_after(self, at: Size) -> Int {
  found = @changes.stayed[at..].find(true) else return @before.lessons.size
  @changes.was_at[at + found] else panic("a lesson that stayed was there before")
}
