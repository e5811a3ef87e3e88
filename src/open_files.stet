// Follows the files that have been written to and not closed since, wherever they're moved.
import system
import unix
import ./names

pub type OpenFiles {
  paths: Set<Text> = Set(),
  // For each move whose second half hasn't been heard, what follows the moved name in each path.
  moving: Map<Int, List<Text>> = Map(),
}

pub fn OpenFiles.new() -> OpenFiles { OpenFiles {} }

pub fn OpenFiles.is_empty(self) -> Bool { @paths.is_empty() }

pub fn OpenFiles.note(edit self, change: unix.Change) {
  // The files of a folder that has arrived are reported as written and closed, even if they aren't.
  if change.was_listed { return }

  path = system.decode_file_name(change.name)
  match change.kind {
    :written => if names.is_text_file(path) { @paths.add(path) }
    // A folder is empty when it's removed, and that's also reported after another has replaced it.
    :closed_after_write | :removed => _ = @paths.swap_remove(path)
    :moved_away => {
      moved = @forget(path)
      if not moved.is_empty() { @moving[change.move_id] = moved }
    }
    :moved_here => {
      _ = @forget(path)  // Whatever had this name has been replaced.
      for ending in @moving.swap_remove(change.move_id) else [] { @paths.add(path + ending) }
    }
    // A close may have been missed, but it's better to wait than to judge half a lesson.
    :events_lost | :watch_ended => {}
    :created | :metadata_changed | :unreadable => {}
  }
}

// Drops the files at this path or below it, and returns what follows it in each of theirs.
fn OpenFiles.forget(edit self, path: Str) -> List<Text> {
  gone = @paths.filter(open => open == path or open.starts_with("{path}/"))
  for open in gone { _ = @paths.swap_remove(open) }
  gone.map(open => copy open[path.size..])
}
