// Waits for the curriculum to change, and then for the changes to finish.
//
// The system's events only say when to look. What's there always comes from reading the whole
// folder, so an event that's lost or out of order can delay a report but can't make it wrong.
import file_watch
import io
import system
import tasks
import unix
import ./names
import ./open_files { OpenFiles }
import ./snapshot { Snapshot }

// A pause this long ends a burst of events, such as those of one save.
const lull = 100ms

// How often to look for changes that cause no event, as when another machine edits a shared disk.
const look_every = 1m

pub unique type Settler {
  curriculum: Path,
  quiet: Duration,  // how long nothing has to happen before a reshuffle counts as finished
  events: file_watch.TreeWatch?,  // none if the next wait has to begin a new watch
  being_written: OpenFiles = OpenFiles.new(),
}

pub fn Settler.start(curriculum: Path, quiet: Duration) -> Settler {
  Settler { curriculum, quiet, events: watch(curriculum) }
}

// Returns the curriculum once it has looked the same at both ends of a quiet period, with no event
// from the start of the first look to the end of the second. So it's never a mix of two moments.
pub fn Settler.next_settled(edit self) -> Snapshot {
  // It's the last reading that was made, and the last wait for a change heard none.
  // - How long it waits, and what counts as a change, are only tested.
  claim if succeeds { last Snapshot.read returned latest and latest == result }
  claim if succeeds { last Settler.hears_change returned false }

  loop {
    if @hears_change(max(lull, @being_written.time_left(Clock.monotonic()))) { continue }
    first = @look() else continue
    if @hears_change(@quiet) { continue }
    second = @look() else continue
    if second.looks_like(first) and not @hears_change(lull) { return second }
  }
}

// Returns once the curriculum may differ from `last_judged`.
pub fn Settler.wait_for_change(edit self, last_judged: Snapshot) {
  while not @hears_change(look_every) {
    if not (@look() is some(now) and now.looks_like(last_judged)) {
      // The path may lead to another folder by now, which the old watch wouldn't follow.
      @events = none
      return
    }
  }
}

// Returns none if the folder had gone, and has been given time to come back.
fn Settler.look(edit self) -> Snapshot? {
  claim if succeeds and result is some(found) {
    last Snapshot.read returned latest and latest == found
  }

  Snapshot.read(@curriculum) catch io.Error { reason: :missing, .. } {
    @wait_for_return()
    return none
  }
}

// A restore or a sync may be about to put another folder in its place. If not, the next wait fails.
fn Settler.wait_for_return(edit self) {
  @events = none
  _ = tasks.sleep(@quiet)
}

// Waits up to `time` for an event that matters, and returns whether there was one.
fn Settler.hears_change(edit self, time: Duration) -> Bool {
  deadline = Clock.monotonic() + time
  loop {
    left = deadline - Clock.monotonic()
    if left <= 0s { return false }
    if @events is none { @events = watch(@curriculum) }
    edit events = @events else panic("there's a watch by now")
    changes = tasks.limit_waits(left, () => events.next_skipping(is_skipped)) else []
    if tasks.is_canceled() { fail io.error(@curriculum, :canceled) }
    for change in changes { @being_written.note(change, Clock.monotonic()) }
    if changes.any(change => change.kind is :watch_ended) { @wait_for_return() }
    if changes.any(matters) { return true }
  }
}

fn watch(curriculum: Path) -> file_watch.TreeWatch {
  file_watch.watch_tree_filtered(curriculum, [], is_skipped)
}

// A snapshot only has what's in the top folder and directly in its units.
fn is_skipped(path: [u8], _is_folder: Bool) -> Bool {
  match system.decode_file_name(path).split('/').list() {
    [name] => names.is_hidden(name)
    [folder, name] => not names.is_unit(folder) or names.is_hidden(name)
    else => true
  }
}

// Writing to a recording, a picture or a log mustn't hold up the report.
fn matters(change: unix.Change) -> Bool {
  change.kind is not :written | :closed_after_write
    or snapshot.is_judged(system.decode_file_name(change.name))
}
