import system { Disks, FakeDisk }
import unix { FakeWatch }
import ./samples { reviewed }

with Fs, Disk, Disks, FileInfo, FileControl = FakeDisk.new(), Watch = FakeWatch.new()

const thresholds = Thresholds { longest_gap: 10 }

test "a disk that fails while the lessons are read is tried again, and costs no cause" {
  Fs.files["c/1/a.txt"] = copy "teach: a".bytes
  Fs.files["c/2/b.txt"] = copy "a".bytes
  (_, report) = tasks.race(
    () => run("c", "r", Options {
      thresholds,
      quiet: 10s,
    }) catch io.Error { reason: :canceled, .. } {},
    () => {
      _ = tasks.sleep(15s)
      io.rename("c/1", "c/3")
      Fs.read.answer_next(:failed(:other))
      _ = tasks.sleep(45s)
      io.read_text("r/report.txt")
    },
  )

  expect report.contains(`New, because "1/a.txt" was moved to "3/a.txt"`)
}

// Runs the watcher while `scene` plays, and then returns its report.
fn report_after(scene: concurrent fn() fails io.Error) -> Text {
  (_, report) = tasks.race(
    () => run("school/c", "r", Options {
      thresholds,
      quiet: 10s,
    }) catch io.Error { reason: :canceled, .. } {},
    () => {
      _ = tasks.sleep(15s)
      scene()
      _ = tasks.sleep(3m)
      io.read_text("r/report.txt")
    },
  )

  report
}

test "a failure to watch a restored curriculum is tried again" {
  Fs.files["school/c/1/a.txt"] = []
  Fs.files["restored/1/a.txt"] = copy "new".bytes
  report = report_after(() => {
    io.rename("school/c", "old")
    io.rename("restored", "school/c")
    Watch.open.answer_next(:failed(:too_many))
  })

  expect report.contains(`new in "1/a.txt"`)
}

test "a curriculum that's away for a moment just as it's read is waited for" {
  Fs.files["school/c/1/a.txt"] = []
  Fs.files["restored/c/1/a.txt"] = copy "new".bytes
  report = report_after(() => {
    io.save("school/c/1/a.txt", "edited")
    io.rename("school", "old")
    _ = tasks.sleep(2s)
    io.rename("restored", "school")
  })

  expect report.contains(`new in "1/a.txt"`)
}

test "however and whenever the curriculum is replaced, and whichever call fails once, it's followed" {
  Fs.files["school/c/1/a.txt"] = []
  Fs.files["restored/school/c/1/a.txt"] = copy "new".bytes
  replaced = each("school/c", "school")

  // These are while it's idle, in the quiet period, at the second reading and at the minute's look.
  (is_edited, delay) = each((false, 0s), (true, 0s), (true, 5s), (true, 9s), (false, 54s))
  failing = each("nothing", "open", "add", "events", "list", "read")
  report = report_after(() => {
    if is_edited { io.save("school/c/1/a.txt", "edited") }
    _ = tasks.sleep(delay)
    io.rename(system.any_path(replaced), "old")
    match failing {
      "open" => Watch.open.answer_next(:failed(:too_many))
      "add" => Watch.add.answer_next(:failed(:too_many))
      "events" => Watch.read.answer_next(:failed(:other))
      "list" => Fs.list.answer_next(:failed(:other))
      "read" => Fs.read.answer_next(:failed(:other))
      else => {}
    }

    _ = tasks.sleep(2s)
    io.rename(system.any_path("restored/{replaced}"), system.any_path(replaced))
  })

  expect report.contains(`new in "1/a.txt"`)
}

test "a memory that has the lessons in another order isn't used" {
  files: List<Str> = ["3. Birds/a.txt=teach: a", "3.1 Owls/a.txt=a"]
  is_in_order = each(true, false)
  earlier = History.begin(reviewed(if is_in_order { files } else { files.reversed() }))
  Fs.files["r/{memory.file_name}"] = memory.encode(earlier)
  expect (recall("r", thresholds) is not none) == is_in_order
}
