// Guesses which lessons of two reviews are the same, where no rule in identity.stet settles it.
import ./identity { Pair }
import ./lessons { Lesson }
import ./review { Review }
import ./snapshot { LessonFile }

// What two files have in common if they're one lesson, from the surest clue down. No one column is
// enough: renumbering gives a path to another lesson, many editors save to a new inode, and the
// system hands a deleted file's inode to the next new one.
pub table Clue    | path: Bool | inode: Bool | text: Bool | title: Bool | needs_likeness: Bool {
  untouched       | true       | false       | true       | false       | false
  renamed         | false      | true        | true       | false       | false
  edited_in_place | true       | true        | false      | false       | true
  same_text       | false      | false       | true       | false       | false
  saved_anew      | true       | false       | false      | false       | true
  renamed_edited  | false      | true        | false      | false       | true
  same_title      | false      | false       | false      | true        | true
  replaced        | true       | false       | false      | false       | false
}

// A strong clue finds a lesson's own file, unchanged. A copy can't be mistaken for that.
fn Clue.is_strong(self) -> Bool { self is :untouched | :renamed }

pub fn strong() -> List<Clue> { Clue.all.filter(clue => clue.is_strong()) }

pub fn weak() -> List<Clue> { Clue.all.filter(clue => not clue.is_strong()) }

// Pairs each of the `present` lessons with the first of the `earlier` ones that this clue fits and
// that's still free.
pub fn Clue.pairs(
  self,
  before: Review,
  earlier: [Size],
  after: Review,
  present: [Size],
) -> List<Pair> {
  var free = earlier.group_by(was => @key(before.snapshot.lessons[was]))
  var pairs = List<Pair>()
  for at in present {
    edit candidates = free.get(@key(after.snapshot.lessons[at])) else continue
    found = candidates.find_where(was => {
      not @needs_likeness or are_alike(before.lessons[was], after.lessons[at])
    }) else continue

    pairs.push((candidates.remove(found), at))
  }

  pairs
}

fn Clue.key(self, file: LessonFile) -> (Text?, Int?, Text?, Text?) {
  (
    if @path { file.path } else { none },
    if @inode { file.inode } else { none },
    if @text { file.text } else { none },
    if @title { title_of(file.path) } else { none },
  )
}

const numbering = ascii_set("0123456789 .-_")

// Returns a lesson's name without its number. One that's only a number is known by its whole path.
fn title_of(path: Str) -> Str {
  name = (path.cut('/').1 else panic("a lesson is in a unit")).cut_last('.').0
  start = name.bytes.skip(0, numbering)
  if start < name.size { name[start..] } else { path }
}

// Whether at least half of the forms in each lesson are in the other.
fn are_alike(a: Lesson, b: Lesson) -> Bool {
  a.forms.count((form, _) => b.forms.has(form)) * 2 >= max(a.forms.size, b.forms.size)
}
