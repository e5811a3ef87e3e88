// The rules that say for certain which lessons of two reviews are the same. None goes by inodes,
// so they hold however a lesson was saved.
import ./lessons { Lesson, Vocabulary }
import ./review { Review }
import ./snapshot { LessonFile }

// A lesson's earlier position, and its present one.
pub type Pair = (Size, Size)

// Whether the same texts come in the same order, so that each lesson is the one that had its place.
pub fn is_only_renamed(old_files: [LessonFile], files: [LessonFile]) -> Bool {
  old_files.size == files.size and every at, file in files { file.text == old_files[at].text }
}

// Returns the lessons that have kept their paths and their forms, unless another has changed its
// path. In that case a path may have gone to a different lesson with the same forms.
pub fn kept_in_place(before: Review, after: Review) -> List<Pair> {
  if has_any_moved(before.snapshot.lessons, after.snapshot.lessons) { return [] }
  positions = positions_by_path(after.snapshot.lessons)
  var kept = List<Pair>()
  for was, file in before.snapshot.lessons {
    at = positions.get(file.path) else continue
    if file.text == after.snapshot.lessons[at].text
        or before.lessons[was].has_forms_of(after.lessons[at]) {
      kept.push((was, at))
    }
  }

  kept
}

// Returns the positions of the new files that have a kept lesson's text, from before its edit or
// after. If a lesson that has gone had that text too, the file may be that one instead.
pub fn copies_of(kept: [Pair], old_files: [LessonFile], files: [LessonFile]) -> Set<Size> {
  gone = texts_at(old_files, only_in(old_files, files))
  var originals = Set<Text?>()
  for (was, at) in kept {
    if not gone.has(old_files[was].text) { originals.extend([old_files[was].text, files[at].text]) }
  }

  Set.of(only_in(files, old_files).filter(at => originals.has(files[at].text)))
}

// Pairs a path that has gone with a new one, if the two lessons have the same forms under the same
// labels, and no other has just those in either review.
pub fn retitled(before: Review, after: Review) -> List<Pair> {
  (old_files, files) = (before.snapshot.lessons[..], after.snapshot.lessons[..])
  (gone, new) = (only_in(old_files, files), only_in(files, old_files))
  if gone.is_empty() or new.is_empty() { return [] }

  (old_owners, owners) = (owners_of(before.lessons), owners_of(after.lessons))
  arrivals = Set.of(new)
  gone.filter_map(was => {
    vocabulary = before.lessons[was].vocabulary()
    [at] = (try owners.get(vocabulary))[..] else return none
    if old_owners[vocabulary].size == 1 and arrivals.has(at) { some((was, at)) } else { none }
  })
}

fn owners_of(all: [Lesson]) -> Map<Vocabulary, List<Size>> {
  var owners = Map<Vocabulary, List<Size>>()
  for at, lesson in all { owners.get_or_insert(lesson.vocabulary(), []).push(at) }
  owners
}

// Whether a lesson's text has turned up at another path, and left its own to another lesson or to
// none. If its path has gone but a lesson that's still there had the same text, that may be a copy.
fn has_any_moved(old_files: [LessonFile], files: [LessonFile]) -> Bool {
  (left, arrived) = (changed_texts(old_files, files), changed_texts(files, old_files))
  positions = positions_by_path(files)
  originals = Set.of(old_files.filter(file => positions.has(file.path)).map(file => file.text))
  old_files.any(
    file => arrived.has(file.text) and match positions.get(file.path) {
      some(at) => files[at].text != file.text and left.has(files[at].text)
      none => not originals.has(file.text)
    }
  )
}

// Returns the texts of the files that aren't among the others with the same path and text.
fn changed_texts(files: [LessonFile], others: [LessonFile]) -> Set<Text?> {
  positions = positions_by_path(others)
  changed = files.filter(
    file => not (positions.get(file.path) is some(at) and others[at].text == file.text)
  )
  Set.of(changed.map(file => file.text))
}

// Returns the positions of the files whose paths none of the others has.
fn only_in(files: [LessonFile], others: [LessonFile]) -> List<Size> {
  positions = positions_by_path(others)
  var found = List<Size>()
  for at, file in files {
    if not positions.has(file.path) { found.push(at) }
  }

  found
}

fn texts_at(files: [LessonFile], positions: [Size]) -> Set<Text?> {
  Set.of(positions.map(at => files[at].text))
}

fn positions_by_path(files: [LessonFile]) -> Map<Text, Size> {
  var positions = Map<Text, Size>()
  for at, file in files { positions[file.path] = at }
  positions
}
