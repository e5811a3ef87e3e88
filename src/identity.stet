// Tells which lessons of two reviews are the same. It applies README.md's three rules, for
// renumbering, copying and retitling, and leaves the other lessons to the guesses in clues.stet.
// No rule goes by inodes, so they hold however a lesson was saved.
import ./clues { Clue }
import ./lessons { Lesson, Vocabulary }
import ./review { Review }
import ./snapshot { LessonFile }

// A lesson's earlier position, and its present one.
pub type Pair = (Size, Size)

pub data Matching {
  was_at: List<Size?>,  // for each present lesson, where it was
  now_at: List<Size?>,  // for each earlier lesson, where it is
}

// Each step only has a say on the lessons that the steps before it left open.
pub fn Matching.between(before: Review, after: Review) -> Matching {
  var matching = Matching {
    was_at: List.filled_by(after.lessons.size, _ => none),
    now_at: List.filled_by(before.lessons.size, _ => none),
  }

  if is_only_renumbered(before.snapshot.lessons, after.snapshot.lessons) {
    matching.add(List.filled_by(after.lessons.size, at => (Size(at), Size(at))))
    return matching
  }

  (earlier, present) = (Side.of(before), Side.of(after))
  kept = kept_in_place(earlier, present)
  matching.add(kept + retitled(earlier, present))

  // What looks like a copy is a new lesson, unless it's the very file that another lesson was.
  matching.guess(clues.strong(), before, after, added: Set())
  matching.guess(clues.weak(), before, after, added: copies_of(kept, earlier, present))
  matching
}

fn Matching.add(edit self, pairs: [Pair]) {
  for (was, at) in pairs { (@was_at[at], @now_at[was]) = (was, at) }
}

// Tries each clue in turn on the lessons that have no match, apart from those that count as added.
fn Matching.guess(edit self, in_turn: [Clue], before: Review, after: Review, added: Set<Size>) {
  for clue in in_turn {
    earlier = positions_without(@now_at)
    present = positions_without(@was_at).filter(at => not added.has(at))
    @add(clue.pairs(before, earlier, after, present))
  }
}

fn positions_without(matches: [Size?]) -> List<Size> {
  List.filled_by(matches.size, at => Size(at)).filter(at => matches[at] is none)
}

// The lessons of one of the two reviews, which can be looked up by path.
type Side { files: [LessonFile], lessons: [Lesson], positions: Map<Text, Size> }

fn Side.of(review: Review) -> Side {
  var positions = Map<Text, Size>()
  for at, file in review.snapshot.lessons { positions[file.path] = at }
  Side { files: review.snapshot.lessons, lessons: review.lessons, positions }
}

// Renumbering: if the same texts come in the same order, each lesson is the one that had its place.
fn is_only_renumbered(old_files: [LessonFile], files: [LessonFile]) -> Bool {
  old_files.size == files.size and every at, file in files { file.text == old_files[at].text }
}

// Copying: a lesson that has kept its path and its forms is itself, unless another has changed its
// path. In that case a path may have gone to a different lesson with the same forms.
fn kept_in_place(earlier: Side, present: Side) -> List<Pair> {
  if has_any_moved(earlier, present) { return [] }
  var kept = List<Pair>()
  for was, file in earlier.files {
    at = present.positions.get(file.path) else continue
    if file.text == present.files[at].text
        or earlier.lessons[was].has_forms_of(present.lessons[at]) {
      kept.push((was, at))
    }
  }

  kept
}

// Returns the positions of the new files that have a kept lesson's text, from before its edit or
// after. If a lesson that has gone had that text too, the file may be that one instead.
fn copies_of(kept: [Pair], earlier: Side, present: Side) -> Set<Size> {
  gone = Set.of(earlier.with_paths_not_in(present).map(was => earlier.files[was].text))
  var originals = Set<Text?>()
  for (was, at) in kept {
    old_text = earlier.files[was].text
    if not gone.has(old_text) { originals.extend([old_text, present.files[at].text]) }
  }

  Set.of(present.with_paths_not_in(earlier).filter(at => originals.has(present.files[at].text)))
}

// Retitling: a path that has gone is paired with a new one, if the two lessons have the same forms
// under the same labels, and no other has just those in either review.
fn retitled(earlier: Side, present: Side) -> List<Pair> {
  (gone, new) = (earlier.with_paths_not_in(present), present.with_paths_not_in(earlier))
  if gone.is_empty() or new.is_empty() { return [] }

  (old_owners, owners) = (earlier.by_vocabulary(), present.by_vocabulary())
  arrivals = Set.of(new)
  gone.filter_map(was => {
    vocabulary = earlier.lessons[was].vocabulary()
    [at] = (try owners.get(vocabulary))[..] else return none
    if old_owners[vocabulary].size == 1 and arrivals.has(at) { some((was, at)) } else { none }
  })
}

// Whether a lesson's text has turned up at another path, and left its own to another lesson or to
// none. If its path has gone but a lesson that's still there had the same text, that may be a copy.
fn has_any_moved(earlier: Side, present: Side) -> Bool {
  (left, arrived) = (earlier.texts_changed_in(present), present.texts_changed_in(earlier))
  still_there = earlier.files.filter(file => present.positions.has(file.path))
  originals = Set.of(still_there.map(file => file.text))
  earlier.files.any(
    file => arrived.has(file.text) and match present.positions.get(file.path) {
      some(at) => present.files[at].text != file.text and left.has(present.files[at].text)
      none => not originals.has(file.text)
    }
  )
}

// Returns the texts of the files that the other side doesn't have with the same path and text.
fn Side.texts_changed_in(self, other: Side) -> Set<Text?> {
  changed = @files.filter(
    file => not (other.positions.get(file.path) is some(at) and other.files[at].text == file.text)
  )
  Set.of(changed.map(file => file.text))
}

fn Side.with_paths_not_in(self, other: Side) -> List<Size> {
  var found = List<Size>()
  for at, file in @files {
    if not other.positions.has(file.path) { found.push(at) }
  }

  found
}

fn Side.by_vocabulary(self) -> Map<Vocabulary, List<Size>> {
  var owners = Map<Vocabulary, List<Size>>()
  for at, lesson in @lessons { owners.get_or_insert(lesson.vocabulary(), []).push(at) }
  owners
}
