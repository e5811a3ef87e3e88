// Follows the files that have been written to and not closed since, wherever they're moved.
import system
import unix
import ./snapshot

// How long to wait for more of a half-written file. Some editors never close the files they save.
const patience = 1m

// When to stop waiting for each file.
type Deadlines = Map<Text, MonotonicTime>

pub type OpenFiles {
  deadlines: Deadlines = Map(),
  // For each move whose second half hasn't been heard, by what follows the moved name in each path.
  moving: Map<Int, Deadlines> = Map(),
}

pub fn OpenFiles.new() -> OpenFiles { OpenFiles {} }

// Returns how much longer to wait for the files that are judged.
pub fn OpenFiles.time_left(edit self, now: MonotonicTime) -> Duration {
  @deadlines.retain((_, deadline) => deadline > now)
  @moving.retain((_, moved) => moved.any((_, deadline) => deadline > now))

  var left = 0s
  for path, deadline in @deadlines {
    if snapshot.is_judged(path) { left = max(left, deadline - now) }
  }

  left
}

pub fn OpenFiles.note(edit self, change: unix.Change, now: MonotonicTime) {
  // The files of a folder that has arrived are reported as written and closed, even if they aren't.
  if change.was_listed { return }

  path = system.decode_file_name(change.name)
  match change.kind {
    :written => @deadlines[path] = now + patience
    // A folder is empty when it's removed, and that's also reported after another has replaced it.
    :closed_after_write | :removed => _ = @deadlines.swap_remove(path)
    :moved_away => {
      moved = @take_out(path)
      if not moved.is_empty() { @moving[change.move_id] = moved }
    }
    :moved_here => {
      _ = @take_out(path)  // Whatever had this name has been replaced.
      moved = @moving.swap_remove(change.move_id) else return
      for ending, deadline in moved { @deadlines[path + ending] = deadline }
    }
    // A close may have been missed, but it's better to wait than to judge half a lesson.
    :events_lost | :watch_ended => {}
    :created | :metadata_changed | :unreadable => {}
  }
}

// Removes the files at this path or below it, and returns them by what follows it in their paths.
fn OpenFiles.take_out(edit self, path: Str) -> Deadlines {
  var taken = Deadlines()
  for open, deadline in @deadlines {
    if open == path or open.starts_with("{path}/") { taken[open[path.size..]] = deadline }
  }

  for ending, _ in taken { _ = @deadlines.swap_remove(path + ending) }
  taken
}
