// Small curricula for tests.
import crc
import ./review { Review }
import ./snapshot { LessonFile, Snapshot }

// Each file is written as PATH=TEXT, or as PATH@INODE=TEXT, and they're given in order. Without an
// inode, a file's is made from its path.
pub fn reviewed(files: [Str], list: Str = "", longest_gap: Size = 100) -> Review {
  var snapshot = Snapshot { word_list: list }
  for file in files {
    (name, some(text)) = file.cut('=') else panic("a file needs a text")
    (path, number) = name.cut('@')
    inode = number?.to_int() else Int(crc.crc32(0, path))
    snapshot.lessons.push(LessonFile { path, inode, text })
    snapshot.units.push_unique(path.cut('/').0)
  }

  Review.of(snapshot, longest_gap)
}
