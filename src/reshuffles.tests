// Random reshuffles in which the test knows what became of each lesson, and a plain account of the
// findings that names lessons by id. It uses none of the code that follows or blames them.
import random
import ./gaps { LessonCount }
import ./review { Finding, Review }
import ./samples { Draft, forms, list_text, random_learned, random_lines, reviewed, some_forms }

// A lesson. Its id is its inode, and its name gives its path.
pub data Card { id: Int, name: Int, draft: Draft }

// Tests need two kinds of shelf. They can only demand an exact cause where the program can't take
// one lesson for another, but its guesses are only tried where it can.
pub type Kind =
  | traceable  // No name is used twice, and a lesson stays like itself through any edit.
  | confusing  // A lesson may take another's old name, and an edit may leave nothing of it.

pub data Shelf {
  kind: Kind,
  cards: List<Card> = [],
  lines: List<List<Text>>,
  known: List<Text> = [],
  longest_gap: Size,
  learned: LessonCount? = none,
  last_number: Int = 0,
}

// What a writer may do to a shelf.
type Act =
  | add
  | remove
  | rewrite
  | toggle_taught
  | toggle_practiced
  | toggle_previewed
  | toggle_retired
  | drag
  | drag_several  // as when a whole unit is moved
  | toggle_known
  | edit_line
  | rewrite_list

// What that comes to. It names its lesson by id.
pub type Step = added(Int) | removed(Int) | edited(Int) | moved(Int) | list_edited | known_edited

// Returns a traceable shelf, which may have every kind of excuse.
pub fn Shelf.random(edit rng: random.Rng) -> Shelf {
  var shelf = Shelf {
    kind: :traceable,
    lines: random_lines(edit rng),
    known: some_forms(edit rng, 8),
    longest_gap: rng.below(3),
    learned: random_learned(edit rng),
  }

  for _ in 0..rng.below(12) { _ = shelf.add(edit rng) }
  shelf
}

pub fn Shelf.random_confusing(edit rng: random.Rng) -> Shelf {
  var shelf = Shelf { kind: :confusing, lines: random_lines(edit rng), longest_gap: rng.below(3) }
  for _ in 0..rng.below(14) { _ = shelf.add(edit rng) }
  shelf
}

// Gives the act for a draw below 15, so that some are twice as likely as others.
table mixed_act(draw: Int) -> Act {
  0 or 1 => :add
  2 or 3 => :remove
  4      => :rewrite
  5      => :toggle_taught
  6      => :toggle_practiced
  7 or 8 => :drag
  9      => :drag_several
  10     => :toggle_known
  11     => :toggle_previewed
  12     => :toggle_retired
  else   => :edit_line
}

// Makes up to four changes, and sometimes renumbers every lesson.
pub fn Shelf.reshuffled(self, edit rng: random.Rng) -> Shelf {
  var next = copy self
  for _ in 0..rng.below(5) {
    at = rng.below(max(next.cards.size, 1))
    act = if next.cards.is_empty() { Act.add } else { mixed_act(rng.below(15)) }
    _ = next.act(act, at, edit rng)
  }

  if rng.below(5) == 0 { next.renumbered() } else { next }
}

// Each of these concerns the whole of one file.
const whole_file_acts: List<Act> = [:add, :remove, :rewrite, :drag, :rewrite_list]

// Makes up to `most` changes to whole files, and returns them.
pub fn Shelf.change_files(edit self, most: Size, edit rng: random.Rng) -> List<Step> {
  var done = List<Step>()
  for _ in 0..rng.below(most + 1) {
    at = rng.below(max(@cards.size, 1))
    act = whole_file_acts[rng.below(whole_file_acts.size)]
    needs_lesson = act is :remove | :rewrite | :drag
    done.push(@act(if needs_lesson and @cards.is_empty() { Act.add } else { act }, at, edit rng))
  }

  done
}

// Gives every lesson a new name, in the same order.
pub fn Shelf.renumbered(self) -> Shelf {
  var next = copy self
  for at in 0..next.cards.size {
    next.cards[at].name = match @kind {
      :traceable => next.fresh_number()
      :confusing => at
    }
  }

  next
}

// If the act needs a lesson, it's the one at `at`.
fn Shelf.act(edit self, act: Act, at: Size, edit rng: random.Rng) -> Step {
  match act {
    :add => return :added(@add(edit rng))
    :remove => return :removed(@cards.remove(at).id)
    :drag => return :moved(@drag(at, 1, edit rng))
    :drag_several => return :moved(@drag(at, 4, edit rng))
    :rewrite => @cards[at].draft = Draft.random(edit rng)
    :toggle_taught => toggle(edit @cards[at].draft.taught, edit rng)
    :toggle_practiced => toggle(edit @cards[at].draft.practiced, edit rng)
    :toggle_previewed => toggle(edit @cards[at].draft.previewed, edit rng)
    :toggle_retired => toggle(edit @cards[at].draft.retired, edit rng)
    :toggle_known => toggle(edit @known, edit rng)
    :edit_line => @edit_line(edit rng)
    :rewrite_list => @lines = random_lines(edit rng)
  }

  match act {
    :toggle_known => :known_edited
    :edit_line | :rewrite_list => :list_edited
    else => :edited(@cards[at].id)
  }
}

// Returns the new lesson's id.
fn Shelf.add(edit self, edit rng: random.Rng) -> Int {
  (at, name) = @free_place(edit rng)
  @cards.insert(at, Card { id: @fresh_number(), name, draft: Draft.random(edit rng) })
  @cards[at].id
}

// Drags some lessons in a row elsewhere, and returns the first one's id.
fn Shelf.drag(edit self, from: Size, count: Size, edit rng: random.Rng) -> Int {
  require count == 1 or @kind is :traceable

  dragged = copy @cards[from..].first_items(count)
  @cards.remove_range(from, from + dragged.size)
  (to, name) = @free_place(edit rng)
  for at, card in dragged {
    @cards.insert(to + at, Card { ..card, name: if at == 0 { name } else { @fresh_number() } })
  }

  dragged[0].id
}

// Returns a position and a name for a lesson. A confusing shelf is in the order of its names.
fn Shelf.free_place(edit self, edit rng: random.Rng) -> (Size, Int) {
  if @kind is :traceable { return (rng.below(@cards.size + 1), @fresh_number()) }
  loop {
    name = rng.below(1000)
    if not @cards.any(card => card.name == name) {
      return (@cards.count(card => card.name < name), name)
    }
  }
}

fn Shelf.fresh_number(edit self) -> Int {
  @last_number += 1
  @last_number
}

fn toggle(edit chosen: List<Text>, edit rng: random.Rng) {
  form = forms[rng.below(forms.size)]
  if chosen.find(form) is some(at) { chosen.remove(at) } else { chosen.push(form) }
}

fn Shelf.edit_line(edit self, edit rng: random.Rng) {
  at = rng.below(@lines.size + 1)
  if at == @lines.size { return @lines.push(some_forms(edit rng, 3)) }
  match rng.below(4) {
    0 => @lines.remove(at)
    1 => @lines[at].reverse()
    else => toggle(edit @lines[at], edit rng)
  }
}

// Each lesson previews a form with its id, since a new lesson with just the forms and labels of a
// deleted one is that lesson, renamed. On a traceable shelf, they all teach the same five words
// too. Those cause no findings, and leave a lesson so like its earlier self that it can be followed
// through any move and edit.
pub fn Shelf.review(self) -> Review {
  common = if @kind is :traceable { "teach: v w x y z\n" } else { "" }
  reviewed(
    @cards.map(card => "1/{card.name}@{card.id}={card.draft.text()}\n{common}preview: id{card.id}"),
    list: list_text(@lines),
    longest_gap: @longest_gap,
    known: @known.join(" "),
    learned: @learned,
  )
}

pub fn Shelf.position(self, id: Int) -> Size? { @cards.find_where(card => card.id == id) }

// Each word's forms are sorted here, since their order on a line means nothing.
pub fn Shelf.words(self) -> List<List<Text>> {
  alone = forms.filter(form => not @lines.any(line => line.has(form)))
  @lines.map(line => line.sorted()) + alone.map(form => [copy form])
}

// A gap's `until` is none at the end of the curriculum.
pub data Hole { word: List<Text>, last_seen: Int, inside: List<Int>, until: Int? }
pub type Fault = early(id: Int, form: Text) | hole(Hole)

pub fn Shelf.fault(self, finding: Finding) -> Fault {
  match finding {
    :premature(early) => :early(@cards[early.lesson].id, early.form)
    :gap(gap) => :hole(Hole {
      word: gap.word.sorted(),
      last_seen: @cards[gap.stretch.last_seen].id,
      inside: @cards[gap.stretch.last_seen + 1..gap.stretch.until].map(card => card.id),
      until: @cards.get(gap.stretch.until)?.id,
    })
  }
}

pub fn has_word(card: Card, word: [Text]) -> Bool {
  word.any(form => {
    card.draft.taught.has(form) or card.draft.practiced.has(form) or card.draft.reviewed.has(form)
  })
}

pub fn is_taught(cards: [Card], word: [Text]) -> Bool {
  cards.any(card => word.any(form => card.draft.taught.has(form)))
}

// Returns the long gap that begins after a lesson, if there is one.
pub fn hole_after(shelf: Shelf, word: List<Text>, id: Int) -> Hole? {
  at = try shelf.position(id)
  if not has_word(shelf.cards[at], word) or not is_taught(shelf.cards[..at + 1], word) {
    return none
  }

  rest = shelf.cards[at + 1..]
  size = rest.find_where(card => has_word(card, word)) else rest.size
  if size <= shelf.longest_gap { return none }
  Hole { word, last_seen: id, inside: rest[..size].map(card => card.id), until: rest.get(size)?.id }
}

// What there is toward a gap's excuse, since the word was last taught.
pub data Grounds {
  awake: Int,     // the gap's lessons in which the word doesn't rest
  retirers: Int,  // the lessons that retire it in time
  met: Int,       // the lessons that have had it
}

pub fn Shelf.grounds(self, hole: Hole) -> Grounds {
  last_seen = @position(hole.last_seen) else panic("the gap is on this shelf")
  var grounds = Grounds { awake: 0, retirers: 0, met: 0 }, is_resting = false
  for at, card in @cards[..last_seen + 1 + hole.inside.size] {
    if is_taught([card], hole.word) {
      (grounds, is_resting) = (Grounds { awake: 0, retirers: 0, met: 0 }, false)
    }

    if has_word(card, hole.word) { grounds.met += 1 }
    if at > last_seen and not is_resting { grounds.awake += 1 }
    if hole.word.any(form => card.draft.retired.has(form)) {
      is_resting = true
      if at - last_seen <= @longest_gap { grounds.retirers += 1 }
    }
  }

  grounds
}

pub fn Shelf.excuses(self, hole: Hole) -> Bool {
  grounds = @grounds(hole)
  grounds.awake <= @longest_gap or (@learned is some(enough) and grounds.met >= enough)
}

// Whether the word has an excused gap with the same ends as this one.
pub fn Shelf.excuses_same(self, word: List<Text>, hole: Hole) -> Bool {
  hole_after(self, word, hole.last_seen) is some(same) and same.has_ends_of(hole) and @excuses(same)
}

// Whether a gap's word was `earlier`. A word that the list had already was only itself. Any other
// may have come from a word that shared a form with it, and that's no longer there.
pub fn was_word(before: Shelf, after: Shelf, earlier: List<Text>, word: List<Text>) -> Bool {
  if before.words().has(word) { return earlier == word }
  earlier.any(form => word.has(form)) and not after.words().has(earlier)
}

pub fn Hole.has_ends_of(self, other: Hole) -> Bool {
  @last_seen == other.last_seen and @until == other.until
}

// Whether a finding is one that was reported before the reshuffle, as "Causes" in NOTES.md tells
// that.
pub fn continues(before: Shelf, after: Shelf, earlier: Fault, fault: Fault) -> Bool {
  (:hole(old_hole), :hole(hole)) = (earlier, fault) else return earlier == fault
  is_remnant = old_hole.inside.size >= hole.inside.size
    and hole.inside.count(id => old_hole.inside.has(id)) > after.longest_gap
    and not before.excuses_same(old_hole.word, hole)
  (hole.has_ends_of(old_hole) or is_remnant) and was_word(before, after, old_hole.word, hole.word)
}
