import file_details
import system { FakeDisk }

with Fs, Disk, FileInfo, FileControl = FakeDisk.new()

fn put(paths: [Str]) {
  for path in paths { Fs.files["c/{path}"] = copy "text of {path}".bytes }
}

test "lessons are read in order, and everything else is named or hidden" {
  put(["10/a.txt", "9 b/10.TXT", "9 b/2.txt", "9 b/wolf.png", "9 b/old/1.txt", "9 b/.2.txt"])
  put(["word-forms.txt", "known-words.txt", "5.txt", "Drafts/1.txt", ".git/1.txt"])
  snapshot = Snapshot.read("c")
  expect snapshot.units == ["9 b", "10"]
  expect snapshot.lessons.map(file => file.path) == ["9 b/2.txt", "9 b/10.TXT", "10/a.txt"]
  expect snapshot.lessons[0].text == "text of 9 b/2.txt"
  expect snapshot.word_list == "text of word-forms.txt"
  expect snapshot.known_words == "text of known-words.txt"
  expect snapshot.left_out == ["5.txt", "9 b/old", "9 b/wolf.png", "Drafts"]
  expect snapshot.unread.is_empty()
}

test "what can't be read is named, and a lesson keeps its place" {
  put(["1/denied.txt", "1/fine.txt", "2/a.txt"])
  Fs.files["c/1/latin.txt"] = [0xe1, 'm', 'a']
  Fs.files["c/1/wide.txt"] = ['a', 0, 'm', 0]
  file_details.make_symlink("fine.txt", "c/1/link.txt")
  file_details.make_symlink("1", "c/3")
  file_details.chmod("c/1/denied.txt", 0)
  file_details.chmod("c/2", 0)
  snapshot = Snapshot.read("c")
  expect snapshot.lessons.map(file => file.text is not none) == [false, true, false, false, false]
  expect snapshot.unread.map(each => "{each.path}: {each.reason}") == [
    "1/denied.txt: access is denied",
    "1/latin.txt: it isn't saved as UTF-8 text",
    "1/link.txt: it's a link, and links aren't followed",
    "1/wide.txt: it isn't saved as UTF-8 text",
    "2: access is denied",
    "3: it's a link, and links aren't followed",
  ]
}

test "a missing curriculum isn't taken for an empty one" {
  expect Snapshot.read("c") fails io.Error { reason: :missing, .. }
}

test "a failing disk isn't taken for a fault in a lesson" {
  put(["1/a.txt"])
  Fs.read.answer_next(:failed(:other))
  expect Snapshot.read("c") fails io.Error { reason: :other, .. }
}
