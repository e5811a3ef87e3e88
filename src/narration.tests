import file_details
import io
import system { FakeDisk }
import ./gaps { Thresholds }
import ./history { History }
import ./snapshot { Snapshot }

with Fs, Disk, FileInfo, FileControl = FakeDisk.new()

type State = there | gone | locked

table outcome(from: State, to: State) -> Str {
  :gone   | :there  => "added"
  :locked | :there  => "can be read again"
  _       | :locked => "can no longer be read"
  _       | _       => "taken out"
}

fn read_with(name: Str, state: State) -> Snapshot {
  path = system.any_path("c/{name}")
  match state {
    :there => {}
    :gone => io.rename(path, "away")
    :locked => file_details.chmod(path, 0)
  }

  found = Snapshot.read("c")
  if state is :gone { io.rename("away", path) } else { file_details.chmod(path, 0o755) }
  found
}

test "a cause says what became of a lesson or a unit that comes, goes or can't be read" {
  // There's a finding with the first lesson, and another without it.
  files = [("1/a.txt", "teach: a\nx"), ("1/b.txt", ""), ("2/c.txt", "a")]
  for (path, text) in files { Fs.files["c/{path}"] = copy text.bytes }

  (name, other) = (each("1/a.txt", "1"), each(State.gone, State.locked))
  (from, to) = each((State.there, other), (other, State.there))
  before = Review.of(read_with(name, from), Thresholds { longest_gap: 10 })
  history = History.begin(before).next(read_with(name, to), "")
  [some(cause)] = history.causes[..] else panic("there's one new finding")
  expect cause.changes.contains("\"{name}\"") and cause.changes.ends_with(outcome(from, to))
}
