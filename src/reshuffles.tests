// Random reshuffles in which the test knows what became of each lesson, and a plain account of the
// findings that names lessons by id. It uses none of the code that follows or blames them.
import random
import ./gaps { LessonCount }
import ./review { Finding, Review }
import ./samples { Draft, forms, list_text, random_learned, random_lines, reviewed, some_forms }

pub data Card { id: Int, name: Int, draft: Draft }

pub data Shelf {
  cards: List<Card>,
  lines: List<List<Text>>,
  known: List<Text>,
  longest_gap: Size,
  learned: LessonCount?,
  last_number: Int = 0,
}

// One change to a shelf. It names its lesson by id.
pub type Step = added(Int) | removed(Int) | edited(Int) | moved(Int) | list_edited | known_edited

pub fn Shelf.random(edit rng: random.Rng) -> Shelf {
  var shelf = Shelf {
    cards: [],
    lines: random_lines(edit rng),
    known: some_forms(edit rng, 8),
    longest_gap: rng.below(3),
    learned: random_learned(edit rng),
  }

  for _ in 0..rng.below(12) { shelf.add(edit rng) }
  shelf
}

fn Shelf.fresh_number(edit self) -> Int {
  @last_number += 1
  @last_number
}

fn Shelf.add(edit self, edit rng: random.Rng) {
  id = @fresh_number()
  @cards.insert(rng.below(@cards.size + 1), Card { id, name: id, draft: Draft.random(edit rng) })
}

// Drags some lessons in a row elsewhere, as when a whole unit is moved.
fn Shelf.drag(edit self, from: Size, count: Size, edit rng: random.Rng) {
  dragged = copy @cards[from..].first_items(count)
  @cards.remove_range(from, from + dragged.size)
  to = rng.below(@cards.size + 1)
  for at, card in dragged {
    @cards.insert(to + at, Card { ..card, name: @fresh_number() })
  }
}

fn toggle(edit chosen: List<Text>, edit rng: random.Rng) {
  form = forms[rng.below(forms.size)]
  if chosen.find(form) is some(at) { chosen.remove(at) } else { chosen.push(form) }
}

// Makes up to four changes, and sometimes renumbers every lesson.
pub fn Shelf.reshuffled(self, edit rng: random.Rng) -> Shelf {
  var next = copy self
  for _ in 0..rng.below(5) {
    at = rng.below(max(next.cards.size, 1))
    match if next.cards.is_empty() { 0 } else { rng.below(15) } {
      0 | 1 => next.add(edit rng)
      2 | 3 => next.cards.remove(at)
      4 => next.cards[at].draft = Draft.random(edit rng)
      5 => toggle(edit next.cards[at].draft.taught, edit rng)
      6 => toggle(edit next.cards[at].draft.practiced, edit rng)
      7 | 8 => next.drag(at, 1, edit rng)
      9 => next.drag(at, 4, edit rng)
      10 => toggle(edit next.known, edit rng)
      11 => toggle(edit next.cards[at].draft.previewed, edit rng)
      12 => toggle(edit next.cards[at].draft.retired, edit rng)
      else => next.edit_list(edit rng)
    }
  }

  if rng.below(5) == 0 {
    for at in 0..next.cards.size { next.cards[at].name = next.fresh_number() }
  }

  next
}

fn Shelf.edit_list(edit self, edit rng: random.Rng) {
  at = rng.below(@lines.size + 1)
  if at == @lines.size { return @lines.push(some_forms(edit rng, 3)) }
  match rng.below(4) {
    0 => @lines.remove(at)
    1 => @lines[at].reverse()
    else => toggle(edit @lines[at], edit rng)
  }
}

// Every lesson also teaches the same five words. Those cause no findings, and leave it so like its
// earlier self that it can be followed through any move and edit. It previews a form of its own
// too, since a new lesson with just the forms and labels of a deleted one is that lesson, renamed.
pub fn Shelf.review(self) -> Review {
  files = @cards.map(
    card => "1/{card.name}@{card.id}={card.draft.text()}\nteach: v w x y z\npreview: id{card.id}"
  )
  reviewed(
    files,
    list: list_text(@lines),
    longest_gap: @longest_gap,
    known: @known.join(" "),
    learned: @learned,
  )
}

pub fn Shelf.position(self, id: Int) -> Size? { @cards.find_where(card => card.id == id) }

// Each word's forms are sorted here, since their order on a line means nothing.
pub fn Shelf.words(self) -> List<List<Text>> {
  alone = forms.filter(form => not @lines.any(line => line.has(form)))
  @lines.map(line => line.sorted()) + alone.map(form => [copy form])
}

// A gap's `until` is none at the end of the curriculum.
pub data Hole { word: List<Text>, last_seen: Int, inside: List<Int>, until: Int? }
pub type Fault = early(id: Int, form: Text) | hole(Hole)

pub fn Shelf.fault(self, finding: Finding) -> Fault {
  match finding {
    :premature(early) => :early(@cards[early.lesson].id, early.form)
    :gap(gap) => :hole(Hole {
      word: gap.word.sorted(),
      last_seen: @cards[gap.stretch.last_seen].id,
      inside: @cards[gap.stretch.last_seen + 1..gap.stretch.until].map(card => card.id),
      until: @cards.get(gap.stretch.until)?.id,
    })
  }
}

pub fn has_word(card: Card, word: [Text]) -> Bool {
  word.any(form => {
    card.draft.taught.has(form) or card.draft.practiced.has(form) or card.draft.reviewed.has(form)
  })
}

pub fn is_taught(cards: [Card], word: [Text]) -> Bool {
  cards.any(card => word.any(form => card.draft.taught.has(form)))
}

// Returns the long gap that begins after a lesson, if there is one.
pub fn hole_after(shelf: Shelf, word: List<Text>, id: Int) -> Hole? {
  at = try shelf.position(id)
  if not has_word(shelf.cards[at], word) or not is_taught(shelf.cards[..at + 1], word) {
    return none
  }

  rest = shelf.cards[at + 1..]
  size = rest.find_where(card => has_word(card, word)) else rest.size
  if size <= shelf.longest_gap { return none }
  Hole { word, last_seen: id, inside: rest[..size].map(card => card.id), until: rest.get(size)?.id }
}

// What there is toward a gap's excuse, since the word was last taught.
pub data Grounds {
  awake: Int,     // the gap's lessons in which the word doesn't rest
  retirers: Int,  // the lessons that retire it in time
  met: Int,       // the lessons that have had it
}

pub fn Shelf.grounds(self, hole: Hole) -> Grounds {
  last_seen = @position(hole.last_seen) else panic("the gap is on this shelf")
  var grounds = Grounds { awake: 0, retirers: 0, met: 0 }, is_resting = false
  for at, card in @cards[..last_seen + 1 + hole.inside.size] {
    if is_taught([card], hole.word) {
      (grounds, is_resting) = (Grounds { awake: 0, retirers: 0, met: 0 }, false)
    }

    if has_word(card, hole.word) { grounds.met += 1 }
    if at > last_seen and not is_resting { grounds.awake += 1 }
    if hole.word.any(form => card.draft.retired.has(form)) {
      is_resting = true
      if at - last_seen <= @longest_gap { grounds.retirers += 1 }
    }
  }

  grounds
}

pub fn Shelf.excuses(self, hole: Hole) -> Bool {
  grounds = @grounds(hole)
  grounds.awake <= @longest_gap or (@learned is some(enough) and grounds.met >= enough)
}

// Whether the word has an excused gap with the same ends as this one.
pub fn Shelf.excuses_same(self, word: List<Text>, hole: Hole) -> Bool {
  hole_after(self, word, hole.last_seen) is some(same) and same.has_ends_of(hole) and @excuses(same)
}

// Whether a gap's word was `earlier`. A word that the list had already was only itself. Any other
// may have come from a word that shared a form with it, and that's no longer there.
pub fn was_word(before: Shelf, after: Shelf, earlier: List<Text>, word: List<Text>) -> Bool {
  if before.words().has(word) { return earlier == word }
  earlier.any(form => word.has(form)) and not after.words().has(earlier)
}

pub fn Hole.has_ends_of(self, other: Hole) -> Bool {
  @last_seen == other.last_seen and @until == other.until
}

// Whether a finding is one that was reported before the reshuffle, as NOTES.md tells that.
pub fn continues(before: Shelf, after: Shelf, earlier: Fault, fault: Fault) -> Bool {
  (:hole(old_hole), :hole(hole)) = (earlier, fault) else return earlier == fault
  is_remnant = old_hole.inside.size >= hole.inside.size
    and hole.inside.count(id => old_hole.inside.has(id)) > after.longest_gap
    and not before.excuses_same(old_hole.word, hole)
  (hole.has_ends_of(old_hole) or is_remnant) and was_word(before, after, old_hole.word, hole.word)
}
