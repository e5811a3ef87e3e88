// Reads the curriculum's folder as it is now. This is the only module that opens the teachers'
// files, and it opens their folder just for reading.
import io
import system
import ./known_words
import ./names
import ./word_list

pub data LessonFile {
  path: Text,
  inode: Int,   // stays the same when the file is renamed or dragged to another folder
  text: Text?,  // none if it can't be read
}

pub data Unread { path: Text, reason: Text }

pub data Snapshot {
  units: List<Text> = [],
  lessons: List<LessonFile> = [],  // in the order that they're taught
  word_list: Text? = none,
  unread: List<Unread> = [],
  left_out: List<Text> = [],  // what's neither a unit, a lesson, the list nor the known words
  known_words: Text? = none,
}

// Whether a failure says something about the disk or the machine, and nothing about the file.
pub fn is_outage(reason: system.FsError) -> Bool { reason is :other | :busy | :too_many | :changed }

// Whether a file at this path is a lesson, the list or the known words. A snapshot has only the
// names of the others.
pub fn is_judged(path: Str) -> Bool {
  (unit, some(name)) =
    path.cut('/') else return path == word_list.file_name or path == known_words.file_name

  names.is_unit(unit) and names.is_text_file(name)
}

// Fails in an outage, or if the folder itself can't be read. Anything else that can't be read is
// listed in `unread`.
pub fn Snapshot.read(curriculum: Path) -> Snapshot {
  top = io.Folder.open_to_read(curriculum)
  var snapshot = Snapshot {}
  for entry in visible(top, "").sorted_by(entry => names.unit_key(entry.name)) {
    if entry.name == word_list.file_name {
      snapshot.word_list = snapshot.read_text(top, entry.name)
    } else if entry.name == known_words.file_name {
      snapshot.known_words = snapshot.read_text(top, entry.name)
    } else if names.is_unit(entry.name) and entry.stat.kind is :folder | :link {
      snapshot.read_unit(top, entry.name)
    } else {
      snapshot.left_out.push(entry.name)
    }
  }

  snapshot
}

// Inodes are left out of this, since some network and FAT disks make up new ones as they go.
pub fn Snapshot.looks_like(self, other: Snapshot) -> Bool {
  // Nothing else is left out, including any field that's added later.
  claim result
    == (Snapshot { ..self, lessons: [] } == Snapshot { ..other, lessons: [] }
      and @lessons.size == other.lessons.size
      and every at, file in @lessons {
        LessonFile { ..file, inode: 0 } == LessonFile { ..other.lessons[at], inode: 0 }
      })

  @units == other.units
    and @word_list == other.word_list
    and @known_words == other.known_words
    and @unread == other.unread
    and @left_out == other.left_out
    and @lessons.size == other.lessons.size
    and every at, file in @lessons {
      file.path == other.lessons[at].path and file.text == other.lessons[at].text
    }
}

// Whether the lessons are in the order that reading them now would give.
pub fn Snapshot.is_in_order(self) -> Bool {
  keys = @lessons.map(file => {
    (unit, some(name)) = file.path.cut('/') else panic("a lesson is in a unit")
    (names.unit_key(unit), names.lesson_key(name))
  })

  keys.is_sorted()
}

fn visible(top: io.Folder, path: Str) -> List<io.Entry> {
  top.list(path).filter(entry => not names.is_hidden(entry.name))
}

fn Snapshot.read_unit(edit self, top: io.Folder, unit: Str) {
  @units.push(unit)
  entries = visible(top, unit) catch e { return @note_unread(unit, e) }
  for entry in entries.sorted_by(entry => names.lesson_key(entry.name)) {
    path = "{unit}/{entry.name}"
    if names.is_text_file(entry.name) and entry.stat.kind is not :folder {
      text = @read_text(top, path)
      @lessons.push(LessonFile { path, inode: entry.stat.inode, text })
    } else {
      @left_out.push(path)
    }
  }
}

fn Snapshot.read_text(edit self, top: io.Folder, path: Str) -> Text? {
  text = top.read_text(path) catch e {
    @note_unread(path, e)
    return none
  }

  // UTF-16 without a byte-order mark can pass for UTF-8, but it's full of zeros.
  if not text.contains("\0") { return text }
  @note_unread(path, top.error(path, :not_utf8))
  none
}

fn Snapshot.note_unread(edit self, path: Str, failure: io.Error) {
  if failure.reason is :canceled or is_outage(failure.reason) { fail failure }
  @unread.push(Unread { path, reason: explain(failure.reason) })
}

fn explain(reason: system.FsError) -> Text {
  match reason {
    :not_utf8 => "it isn't saved as UTF-8 text"
    :link => "it's a link, and links aren't followed"
    else => "{reason}"
  }
}
