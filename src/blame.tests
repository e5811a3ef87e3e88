// Checks causes by replaying a reshuffle with only some of its changes. A change had a part in a
// finding if, after some choice of the other changes, making it brings the finding nearer.
import random
import ./reshuffles {
  Card, Fault, Hole, Shelf, Step, continues, has_word, hole_after, is_taught, was_word,
}
import ./samples { random_lines, some_forms }
import ./verdicts { Reshuffle }

fn Reshuffle.steps(self) -> List<Step> {
  var all: List<Step> = if @before.lines == @after.lines { [] } else { [:list_edited] }
  if @before.known != @after.known { all.push(:known_edited) }
  for card in @before.cards {
    if @after.position(card.id) is none { all.push(:removed(card.id)) }
  }

  for card in @after.cards {
    was = @before.position(card.id) else {
      all.push(:added(card.id))
      continue
    }

    if not @stayed.has(card.id) { all.push(:moved(card.id)) }
    if @before.cards[was].draft != card.draft { all.push(:edited(card.id)) }
  }

  all
}

// A reshuffle leaves two things open, so a replay has to choose them.
data Reading {
  // Between two lessons that stayed, this many of those that came go before those that left.
  arrivals_first: Size,
  old_word: List<Text>,  // what a gap's word was under the old list
}

fn Reshuffle.readings(self, fault: Fault) -> List<Reading> {
  var old_words: List<List<Text>> = [[]]
  if fault is :hole(hole) {
    old_words += @before.words().filter(word => was_word(@before, @after, word, hole.word))
  }

  arrivals = @after.cards.size - @stayed.size
  old_words.flat_map(old_word => List.filled_by(arrivals + 1, arrivals_first => Reading {
    arrivals_first,
    old_word,
  }))
}

fn Reshuffle.replay(self, steps: [Step], arrivals_first: Size) -> Shelf {
  old_runs = @before.cards.split_where(card => @stayed.has(card.id))
  new_runs = @after.cards.split_where(card => @stayed.has(card.id))
  var ids = List<Int>()
  for at, old_run in old_runs {
    came = new_runs[at].map(card => card.id)
    split = min(arrivals_first, came.size)
    ids += came[..split].filter(id => steps.has(:added(id)) or steps.has(:moved(id)))
    ids += old_run
      .map(card => card.id)
      .filter(id => not steps.has(:removed(id)) and not steps.has(:moved(id)))
    ids += came[split..].filter(id => steps.has(:added(id)) or steps.has(:moved(id)))
    if @stayed.get(at) is some(id) { ids.push(id) }
  }

  cards = ids.map(id => {
    source = if steps.has(:added(id)) or steps.has(:edited(id)) {
      @after.cards
    } else {
      @before.cards
    }

    copy (source.first_where(card => card.id == id) else panic("it's in one or the other"))
  })

  Shelf {
    ..@before,
    cards,
    lines: if steps.has(:list_edited) { @after.lines } else { @before.lines },
    known: if steps.has(:known_edited) { @after.known } else { @before.known },
  }
}

fn teachers_of(shelf: Shelf, form: Text) -> List<Int> {
  linked = shelf.words().filter(word => word.has(form)).join([])
  shelf.cards.filter(card => is_taught([card], linked)).map(card => card.id)
}

// Returns the lessons that teach a form in time for one that uses it, or none if it doesn't use it.
fn timely_teachers(shelf: Shelf, id: Int, form: Text) -> List<Int>? {
  at = try shelf.position(id)
  if not has_word(shelf.cards[at], [form]) { return none }
  teachers_of(shelf, form).filter(teacher => shelf.cards[..at + 1].any(card => card.id == teacher))
}

// Returns the reasons that would excuse a premature use of the form in a lesson.
fn use_excuses(shelf: Shelf, id: Int, form: Text) -> List<Text> {
  linked = shelf.words().filter(word => word.has(form)).join([])
  var reasons = List<Text>()
  if linked.any(other => shelf.known.has(other)) { reasons.push("known") }
  if shelf.position(id) is some(at)
      and shelf.cards[at].draft.previewed.any(other => linked.has(other)) {
    reasons.push("previewed")
  }

  reasons
}

fn is_reported(shelf: Shelf, id: Int, form: Text) -> Bool {
  timely_teachers(shelf, id, form)?.size == 0 and use_excuses(shelf, id, form).is_empty()
}

// Returns the gaps in a replay that have some of this one's lessons.
fn overlapping(shelf: Shelf, steps: [Step], reading: Reading, hole: Hole) -> List<Hole> {
  word = if steps.has(:list_edited) { hole.word } else { reading.old_word }
  shelf.cards
    .filter_map(card => hole_after(shelf, word, card.id))
    .filter(found => found.inside.any(id => hole.inside.has(id)))
}

// How much of the finding there would be if only these changes had been made. A use scores for
// being there, for being reported, for each old teacher that no longer teaches it in time, and for
// each old excuse that it no longer has. A gap scores for each lesson and each end that it has in
// common with the one found, and for being new, which an excused one isn't if excuses are minded.
fn Reshuffle.extent(
  self,
  steps: [Step],
  reading: Reading,
  fault: Fault,
  minds_excuses: Bool,
) -> Int {
  shelf = @replay(steps, reading.arrivals_first)
  match fault {
    :early(id, form) => {
      teachers = timely_teachers(shelf, id, form) else return 0
      old_teachers = teachers_of(@before, form)
      (if is_reported(shelf, id, form) { 2 } else { 1 })
        + old_teachers.count(teacher => not teachers.has(teacher))
        + use_excuses(@before, id, form)
          .count(excuse => not use_excuses(shelf, id, form).has(excuse))
    }
    :hole(hole) => overlapping(shelf, steps, reading, hole)
        .map(found => {
          is_new = not (minds_excuses and shelf.excuses(found))
            and not @old_faults.any(earlier => continues(@before, shelf, earlier, :hole(found)))
          found.inside.count(id => hole.inside.has(id))
            + [is_new, found.last_seen == hole.last_seen, found.until == hole.until].count(
              holds => holds
            )
        })
        .max()
      else 0
  }
}

// Whether a lesson with the word has gone from a stretch that was itself moved. A replay can't show
// its part, since it would put the lesson back where the stretch used to be.
fn Reshuffle.left_a_moved_stretch(self, step: Step, fault: Fault) -> Bool {
  (:removed(id) | :moved(id), :hole(hole)) = (step, fault) else return false
  (some(start), some(end)) = (
    @before.position(hole.last_seen),
    hole.until.map(until => @before.position(until) else 0),
  ) else return false
  @steps().has(:moved(hole.last_seen))
    and start < end
    and @before.cards[start..end + 1].all(card => not @stayed.has(card.id))
    and @before.cards[start + 1..end].any(card => card.id == id and has_word(card, hole.word))
}

// The same for a lesson that had helped to excuse a gap whose start was moved.
fn Reshuffle.left_a_moved_excuse(self, step: Step, fault: Fault) -> Bool {
  (:removed(id) | :moved(id), :hole(hole)) = (step, fault) else return false
  if id == hole.last_seen or not @steps().has(:moved(hole.last_seen)) { return false }
  earlier = hole_after(@before, hole.word, hole.last_seen) else return false
  without = Shelf { ..@before, cards: @before.cards.filter(card => card.id != id) }
  shorter = Hole { ..earlier, inside: earlier.inside.filter(other => other != id) }
  (had, has) = (@before.grounds(earlier), without.grounds(shorter))
  @before.excuses(earlier) and (has.retirers < had.retirers or has.met < had.met)
}

// Whether, after the chosen changes, this one leaves the gap with less toward an excuse.
fn Reshuffle.weakens_excuse(
  self,
  chosen: [Step],
  step: Step,
  reading: Reading,
  hole: Hole,
) -> Bool {
  steps = chosen + [step]
  (without, with_it) =
    (@replay(chosen, reading.arrivals_first), @replay(steps, reading.arrivals_first))
  overlapping(without, chosen, reading, hole).any(earlier => {
    overlapping(with_it, steps, reading, hole).any(later => {
      (had, has) = (without.grounds(earlier), with_it.grounds(later))
      has.retirers < had.retirers
        or (has.awake > had.awake and had.awake < earlier.inside.size)
        or (has.met < had.met and @before.learned is not none)
    })
  })
}

fn Reshuffle.had_a_part(self, step: Step, fault: Fault) -> Bool {
  if @left_a_moved_stretch(step, fault) or @left_a_moved_excuse(step, fault) { return true }
  others = @steps().filter(other => other != step)
  for mask in 0..(1 << others.size) {
    var chosen = List<Step>()
    for at, other in others {
      if ((mask >> at) & 1) == 1 { chosen.push(other) }
    }

    for reading in @readings(fault) {
      // A change may help to make a gap, and excuse it too until another is made.
      for minds in [true, false] {
        if @extent(chosen + [step], reading, fault, minds)
            > @extent(chosen, reading, fault, minds) {
          return true
        }
      }

      if fault is :hole(hole) and @weakens_excuse(chosen, step, reading, hole) { return true }
    }
  }

  false
}

// Whether these changes alone would bring the finding about, or the rest alone wouldn't.
fn Reshuffle.account_for(self, blamed: [Step], fault: Fault) -> Bool {
  if blamed.any(step => @left_a_moved_excuse(step, fault)) { return true }
  rest = @steps().filter(step => not blamed.has(step))
  @readings(fault).any(reading => {
    if fault is :early(id, form) {
      return is_reported(@replay(blamed, reading.arrivals_first), id, form)
        or not is_reported(@replay(rest, reading.arrivals_first), id, form)
    }

    @extent(blamed, reading, fault, true) > @extent([], reading, fault, true)
      or @extent(rest, reading, fault, true) < @extent(@steps(), reading, fault, true)
  })
}

test "each change that's blamed had a part in the finding, and together they explain it" (
  seed: u64,
) {
  var rng = random.new(seed)
  for _ in 0..5 {
    reshuffle = Reshuffle.random(edit rng)

    // Only a renamed lesson may be said to have moved, and those moves have to give the new order.
    expect reshuffle.before.cards.all(
      old_card => reshuffle.after.cards.all(
        card => card.name != old_card.name or reshuffle.stayed.has(card.id)
      )
    )
    expect reshuffle.replay(reshuffle.steps(), 0).cards.map(card => card.id)
      == reshuffle.after.cards.map(card => card.id)

    for (fault, verdict) in reshuffle.verdicts {
      :blamed_on(blamed) = verdict else continue
      expect blamed.filter(step => not reshuffle.had_a_part(step, fault)) == []
      expect not blamed.is_empty() and reshuffle.account_for(blamed, fault)
    }
  }
}

// Whether, but for this change, a lesson that had taught the form in time still would.
fn Reshuffle.took_a_teacher(self, step: Step, id: Int, form: Text) -> Bool {
  rest = @steps().filter(other => other != step)
  (timely_teachers(@before, id, form) else []).any(teacher => {
    @readings(:early(id, form)).all(reading => {
      timely_teachers(@replay(rest, reading.arrivals_first), id, form) is some(teachers)
        and teachers.has(teacher)
    })
  })
}

// Whether, but for this change, the use would still have an excuse that it had.
fn Reshuffle.took_an_excuse(self, step: Step, id: Int, form: Text) -> Bool {
  shelf = @replay(@steps().filter(other => other != step), 0)
  use_excuses(@before, id, form).any(excuse => use_excuses(shelf, id, form).has(excuse))
}

test "each change that it took to leave a word without its teacher or excuse is blamed" (
  seed: u64,
) {
  var rng = random.new(seed)
  for _ in 0..5 {
    // The list and a lesson seldom change together by chance.
    shelf = Shelf.random(edit rng)
    var next = shelf.reshuffled(edit rng)
    if rng.below(2) == 0 {
      next.lines = random_lines(edit rng)
      next.known = some_forms(edit rng, 8)
      for edit card in next.cards[..min(2, next.cards.size)] {
        card.draft.taught = some_forms(edit rng, 3)
        card.draft.previewed = some_forms(edit rng, 8)
      }
    }

    reshuffle = Reshuffle.of(shelf, next)
    for (fault, verdict) in reshuffle.verdicts {
      (:early(id, form), :blamed_on(blamed)) = (fault, verdict) else continue
      unnamed = reshuffle.steps().filter(step => not blamed.has(step))
      expect unnamed.filter(step => reshuffle.took_a_teacher(step, id, form)) == []
      expect unnamed.filter(step => reshuffle.took_an_excuse(step, id, form)) == []
    }
  }
}

// Whether the gap would be excused between the same ends, if only these changes had been made.
fn Reshuffle.still_excuses(self, steps: [Step], reading: Reading, hole: Hole) -> Bool {
  word = if steps.has(:list_edited) { hole.word } else { reading.old_word }
  @replay(steps, reading.arrivals_first).excuses_same(word, hole)
}

test "the changes that are blamed for a gap's lost excuse would take it away, or the rest wouldn't" (
  seed: u64,
) {
  var rng = random.new(seed)
  for _ in 0..20 {
    reshuffle = Reshuffle.random(edit rng)
    shelf = reshuffle.before
    for (fault, verdict) in reshuffle.verdicts {
      :hole(hole) = fault else continue
      if not shelf.words().has(hole.word) or not shelf.excuses_same(hole.word, hole) { continue }
      :blamed_on(blamed) = verdict else panic("it has lost its excuse")
      readings = reshuffle.readings(:hole(hole)).filter(reading => reading.old_word == hole.word)
      rest = reshuffle.steps().filter(step => not blamed.has(step))
      expect readings.any(reading => {
        not reshuffle.still_excuses(blamed, reading, hole)
          or reshuffle.still_excuses(rest, reading, hole)
      })
    }
  }
}
