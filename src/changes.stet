// Follows each lesson from one review to the next. It goes by what's in the folder and not by
// events, so it also works for changes that were made while the watcher wasn't running.
import ./identity
import ./lessons { Lesson }
import ./review { Review }
import ./snapshot { LessonFile }

// A removed lesson is named by its earlier position, and the others by their present ones.
pub type Change =
  | added(Size)
  | removed(Size)
  | edited(Size)
  | moved(Size)
  | list_edited
  | known_edited

pub type Changes {
  pub readonly was_at: List<Size?>,  // for each present lesson, where it was
  pub readonly now_at: List<Size?>,  // for each earlier lesson, where it is
  // For each present lesson, whether it has kept its place among the others. One that was only
  // renumbered to make room has, so it isn't blamed for anything.
  pub readonly stayed: List<Bool>,
}

// Where no rule in identity.stet settles it, these are the signs that two files are one lesson,
// from the surest down. No one of them is enough: renumbering gives a path to another lesson, many
// editors save to a new inode, and the system hands a deleted file's inode to the next new one.
table Clue       | path: Bool | inode: Bool | text: Bool | title: Bool | needs_likeness: Bool {
  untouched      | true       | false       | true       | false       | false
  renamed        | false      | true        | true       | false       | false
  rewritten      | true       | true        | false      | false       | true
  copied         | false      | false       | true       | false       | false
  saved_anew     | true       | false       | false      | false       | true
  renamed_edited | false      | true        | false      | false       | true
  renumbered     | false      | false       | false      | true        | true
  replaced       | true       | false       | false      | false       | false
}

type ClueKey = (Text?, Int?, Text?, Text?)

fn key(clue: Clue, file: LessonFile) -> ClueKey {
  (
    if clue.path { file.path } else { none },
    if clue.inode { file.inode } else { none },
    if clue.text { file.text } else { none },
    if clue.title { title(file.path) } else { none },
  )
}

const numbering = ascii_set("0123456789 .-_")

// Returns a lesson's name without its number. One that's only a number is known by its whole path.
fn title(path: Str) -> Str {
  name = (path.cut('/').1 else panic("a lesson is in a unit")).cut_last('.').0
  start = name.bytes.skip(0, numbering)
  if start < name.size { name[start..] } else { path }
}

// Whether at least half of the forms in each lesson are in the other.
fn are_alike(a: Lesson, b: Lesson) -> Bool {
  a.forms.count((form, _) => b.forms.has(form)) * 2 >= max(a.forms.size, b.forms.size)
}

pub fn Changes.between(before: Review, after: Review) -> Changes {
  if identity.is_only_renamed(before.snapshot.lessons, after.snapshot.lessons) {
    places = List.filled_by(after.lessons.size, at => some(Size(at)))
    return Changes { stayed: List.filled(places.size, true), was_at: places, now_at: places }
  }

  var was_at = List<Size?>(), now_at = List<Size?>()
  was_at.grow_to(after.lessons.size, none)
  now_at.grow_to(before.lessons.size, none)
  kept = identity.kept_in_place(before, after)
  for (was, at) in kept + identity.retitled(before, after) { (was_at[at], now_at[was]) = (was, at) }

  // What looks like a copy is a new lesson, unless it's the very file that another lesson was.
  copies = identity.copies_of(kept, before.snapshot.lessons, after.snapshot.lessons)
  for clue in Clue.all {
    var unmatched = Map<ClueKey, List<Size>>()
    for was, file in before.snapshot.lessons {
      if now_at[was] is none { unmatched.get_or_insert(key(clue, file), []).push(was) }
    }

    for at, file in after.snapshot.lessons {
      if was_at[at] is not none or (copies.has(at) and clue != :renamed) { continue }
      edit candidates = unmatched.get(key(clue, file)) else continue
      found = candidates.find_where(was => {
        not clue.needs_likeness or are_alike(before.lessons[was], after.lessons[at])
      }) else continue

      was = candidates.remove(found)
      (was_at[at], now_at[was]) = (was, at)
    }
  }

  kept_path = List.filled_by(was_at.size, at => {
    was_at[at] is some(was) and before.lessons[was].path == after.lessons[at].path
  })

  kept_unit = List.filled_by(was_at.size, at => {
    was_at[at] is some(was) and before.lessons[was].unit() == after.lessons[at].unit()
  })

  Changes { stayed: find_stayed(was_at, kept_path, kept_unit), was_at, now_at }
}

// Explains the new order by as few moves as possible. A lesson that has kept its path wasn't moved,
// so those divide the rest into runs, and in each run the most that are still in order have stayed.
// In a tie, it's those that are still in their units.
fn find_stayed(was_at: [Size?], kept_path: [Bool], kept_unit: [Bool]) -> List<Bool> {
  var stayed = copy kept_path, start = 0, low = -1
  for end in 0..=was_at.size {
    if end < was_at.size and not kept_path[end] { continue }
    high = if was_at.get(end) is some(some(was)) { was } else { Int.max_value() }
    var run = List<(Size, Size)>()
    for at in start..end {
      if was_at[at] is some(was) and low < was < high { run.push((at, was)) }
    }

    rising = longest_rising(run.map(pair => pair.1), run.map(pair => kept_unit[pair.0]))
    for index in rising { stayed[run[index].0] = true }
    (start, low) = (end + 1, high)
  }

  stayed
}

// Returns the positions of a longest rising subsequence, from its end back. Of those, it's one with
// the most favored values.
fn longest_rising(values: [Size], is_favored: [Bool]) -> List<Size> {
  // For each length, the positions where its best subsequences end. Each is lower than the one
  // before it, and has fewer favored values.
  var ends = List<List<Size>>()
  var previous = List<Size?>(), favored = List<Int>()
  for at, value in values {
    length = ends.partition_point(pile => values[pile[pile.size - 1]] < value)
    link = ends.get(length - 1).map(pile => pile[pile.partition_point(end => values[end] >= value)])
    previous.push(link)
    favored.push((link.map(end => favored[end]) else 0) + if is_favored[at] { 1 } else { 0 })

    if length == ends.size { ends.push([]) }
    while ends[length].last() is some(end) and favored[end] <= favored[at] {
      _ = ends[length].pop()
    }

    ends[length].push(at)
  }

  var chain = List<Size>(), next = ends.last().map(pile => pile[0])
  while next is some(at) {
    chain.push(at)
    next = previous[at]
  }

  chain
}
