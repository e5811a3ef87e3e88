import random
import system { Disks, FakeDisk }
import unix { FakeWatch }

fn disk() -> FakeDisk {
  var fake = FakeDisk.new()
  for path in ["1/a.txt", "2/b.txt"] { fake.files["c/{path}"] = copy "old".bytes }
  fake
}

with Fs, Disk, Disks, FileInfo, FileControl = disk(), Watch = FakeWatch.new()

fn pause(time: Duration) { _ = tasks.sleep(time) }

// Starts with a settled curriculum, and lets a writer act. Returns the lessons when they've settled
// again, and the whole seconds that took.
fn settled_after(writer: concurrent fn() fails io.Error) -> (Text, Int) {
  var settler = Settler.start("c", 10s)
  first = settler.next_settled()
  began = Clock.monotonic()
  (settled, _) = tasks.all(
    () => {
      settler.wait_for_change(first)
      files = settler.next_settled().lessons.map(file => "{file.path}={file.text else "?"}")
      (files.join(" "), (Clock.monotonic() - began).seconds())
    },
    () => writer(),
  )
  settled
}

test "a reshuffle has finished when nothing has moved for the quiet period" {
  settled = settled_after(() => {
    io.rename("c/1", "c/parked")
    pause(9s)
    io.rename("c/2", "c/1")
    pause(9s)
    io.rename("c/parked", "c/2")
  })

  expect settled == ("1/b.txt=old 2/a.txt=old", 28)
}

test "a move that's undone at once still counts as part of the reshuffle" {
  settled = settled_after(() => {
    io.save("c/1/a.txt", "new")
    pause(5s)
    io.rename("c/1", "c/3")
    io.rename("c/3", "c/1")
  })

  expect settled == ("1/a.txt=new 2/b.txt=old", 15)
}

test "a change just as the quiet period ends starts it again" {
  // The two lulls make the period end between 10.1 and 10.2 seconds.
  delay = 10s + 50ms * each(0..4)
  settled = settled_after(() => {
    io.rename("c/1", "c/3")
    pause(delay)
    io.rename("c/2", "c/4")
  })

  expect settled == ("3/a.txt=old 4/b.txt=old", 20)
}

test "a half-written lesson is waited for" {
  settled = settled_after(() => {
    file = io.open_to_write("c/1/a.txt")
    file.write_at(0, "half")
    pause(30s)
    file.write_at(4, "+half")
    file.close()
  })

  expect settled == ("1/a.txt=half+half 2/b.txt=old", 40)
}

test "a half-written lesson is still waited for after it's moved" {
  (from, to) = each(("c/1/a.txt", "c/3/a.txt"), ("c/1", "c/3"))
  io.make_folders("c/3")
  settled = settled_after(() => {
    file = io.open_to_write("c/1/a.txt")
    file.write_at(0, "half")
    pause(1s)
    io.rename(system.any_path(from), system.any_path(to))
    pause(29s)
    file.write_at(4, "+half")
    file.close()
  })

  expect settled == ("2/b.txt=old 3/a.txt=half+half", 40)
}

test "a half-written lesson is still waited for after events were lost" {
  settled = settled_after(() => {
    file = io.open_to_write("c/1/a.txt")
    file.write_at(0, "half")
    pause(1s)
    Watch.emit(-1, :events_lost, false, 0, "")
    pause(29s)
    file.write_at(4, "+half")
    file.close()
  })

  expect settled == ("1/a.txt=half+half 2/b.txt=old", 40)
}

fn rename(from: Str, to: Str) {
  io.rename(system.any_path("c/{from}"), system.any_path("c/{to}"))
}

test "whatever is done around a half-written lesson, it's judged only when it's whole" (seed: u64) {
  (lessons, seconds) = settled_after(() => {
    var rng = random.new(seed), unit = "1", other = "2", name = "a.txt"
    file = io.open_to_write("c/1/a.txt")
    file.write_at(0, "half")
    for step in 3..9 {
      (path, fresh) = ("{unit}/{name}", "{step}")
      match rng.below(7) {
        0 => {
          name = "{fresh}.txt"
          rename(path, "{unit}/{name}")
        }
        1 => {
          rename(path, "{other}/{name}")
          swap(edit unit, edit other)
        }
        2 => rename(replace(edit unit, fresh), fresh)
        3 => rename(replace(edit other, fresh), fresh)
        4 => {
          rename(unit, "parked")
          pause(1s * rng.below(2))
          rename("parked", unit)
        }
        5 => io.save("c/{other}/saved.txt", fresh)
        else => Watch.emit(-1, :events_lost, false, 0, "")
      }

      pause(1s)
    }

    pause(30s)
    file.write_at(4, "+half")
    file.close()
  })

  expect lessons.contains("=half+half") and seconds <= 6 * 2 + 30 + 10
}

test "a lesson that's never closed isn't waited for forever" {
  settled = settled_after(() => {
    file = io.open_to_write("c/1/a.txt")
    file.write_at(0, "new")
    pause(1h)
    file.close()
  })

  expect settled == ("1/a.txt=new 2/b.txt=old", 70)
}

test "other people's saves don't prolong the wait for a lesson that's never closed" {
  settled = settled_after(() => {
    file = io.open_to_write("c/1/a.txt")
    file.write_at(0, "new")
    for count in 1..=20 {
      pause(45s)
      io.save("c/2/b.txt", "{count}")
    }

    file.close()
  })

  expect settled == ("1/a.txt=new 2/b.txt=1", 70)
}

test "a text file beside the units holds nothing up" {
  settled = settled_after(() => {
    io.save("c/1/a.txt", "new")
    log = io.open_to_write("c/sync log.txt")
    for _ in 0..20 {
      log.add("x")
      pause(45s)
    }
  })

  expect settled == ("1/a.txt=new 2/b.txt=old", 10)
}

test "a report comes just when it's due, whichever files are written and left open" (seed: u64) {
  // The first four are judged.
  paths = [
    "1/a.txt", "2/b.txt", "word-forms.txt", "known-words.txt", "log.txt", "1/a.wav", "Drafts/c.txt",
  ]
  io.make_folders("c/Drafts")
  for path in paths { Fs.files["c/{path}"] = [] }

  // No write comes at the very second when a report is due.
  var rng = random.new(seed)
  writes = List.filled_by(8, at => {
    (
      11s * (at * 4 + rng.below(min(at + 1, 4))),
      rng.below(if at == 0 { 4 } else { 7 }),
      rng.below(2) == 0,
    )
  })

  var quiet_from: [Duration; 4] = [0s; 4]
  for (time, which, stays_open) in writes {
    if time > (quiet_from.max() else 0s) + 10s { break }
    if which < 4 {
      quiet_from[which] = time + if stays_open { 1m } else { 0s }
    }
  }

  (_, seconds) = settled_after(() => {
    var open = List<io.File>(), now = 0s
    for (time, which, stays_open) in writes {
      pause(time - replace(edit now, time))
      file = io.open_to_write(system.any_path("c/{paths[which]}"))
      file.add("x")
      if stays_open { open.push(file) } else { file.close() }
    }

    pause(1h)
  })

  expect seconds == (quiet_from.max() else 0s).seconds() + 10
}

test "an open lesson that has gone isn't waited for" {
  gone = each("c/1/a.txt", "c/1")
  settled = settled_after(() => {
    file = io.open_to_write("c/1/a.txt")
    file.write_at(0, "new")
    pause(1s)
    io.rename(system.any_path(gone), "elsewhere")
    pause(1h)
    file.close()
  })

  expect settled == ("2/b.txt=old", 11)
}

test "an editor's own files, drafts and recordings hold nothing up" {
  io.make_folders("c/Drafts")
  settled = settled_after(() => {
    io.save("c/1/a.txt", "new")
    recording = io.open_to_write("c/1/a.wav")
    for _ in 0..20 {
      pause(1s)
      io.save("c/1/.a.txt.swp", "x")
      io.save("c/Drafts/c.txt", "x")
      recording.add("x")
    }
  })

  expect settled == ("1/a.txt=new 2/b.txt=old", 10)
}

test "changes that cause no event are found, and waited for too" {
  settled = settled_after(() => {
    Fs.files["c/1/a.txt"] = copy "new".bytes
    pause(65s)
    Fs.files["c/2/b.txt"] = copy "new".bytes
  })

  expect settled == ("1/a.txt=new 2/b.txt=new", 80)
}

test "a curriculum that's replaced whole is followed" {
  Fs.files["restored/5/e.txt"] = copy "new".bytes
  settled = settled_after(() => {
    io.rename("c", "c.old")
    pause(1s)
    io.rename("restored", "c")
  })

  expect settled == ("5/e.txt=new", 20)
}

test "if the path leads to another folder, that one's events are heard from then on" {
  Fs.files["school/c/1/a.txt"] = copy "old".bytes
  Fs.files["restored/c/1/a.txt"] = copy "new".bytes
  var settler = Settler.start("school/c", 10s)
  first = settler.next_settled()
  io.rename("school", "school.old")
  io.rename("restored", "school")
  settler.wait_for_change(first)
  restored = settler.next_settled()
  expect restored.lessons[0].text == "new"

  began = Clock.monotonic()
  io.save("school/c/1/a.txt", "newer")
  settler.wait_for_change(restored)
  expect Clock.monotonic() - began < 1s
}

test "a curriculum that has gone for good is a failure" {
  expect settled_after(() => io.rename("c", "elsewhere")) fails io.Error { reason: :missing, .. }
}
