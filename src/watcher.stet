// Keeps the reports up to date, for as long as the program runs.
import io
import system
import tasks
import zone
import ./gaps { Thresholds }
import ./history { History }
import ./memory
import ./reports
import ./review { Review }
import ./settling { Settler }
import ./snapshot

pub data Options { thresholds: Thresholds, quiet: Duration, by_word: Bool = false }

// Another watcher has the reports folder.
pub data FolderInUse {}

const retry_after = 30s

type Watcher {
  folder: Path,
  lock: io.Lock?,
  options: Options,
  local: zone.Zone,
  settler: Settler,
  published: History?,
  has_printed: Bool = false,
}
  claim if @published is some(history) { history.review.thresholds == @options.thresholds }

// This only ends by failing, as it does when the curriculum has gone.
pub fn run(curriculum: Path, folder: Path, options: Options) {
  claim never uses files except [files.read, lock_folder, publish]
  claim never uses publish except [Watcher.judge_and_wait]

  var lock: io.Lock? = none
  lock_folder(folder, edit lock)
  var watcher = Watcher {
    folder,
    lock,
    options,
    local: zone.local(system.time_zone()),
    settler: Settler.start(curriculum, options.quiet),
    published: recall(folder, options.thresholds),
  }

  Log.line("words: watching {curriculum.display()}, and reporting after {options.quiet} of quiet")
  loop {
    watcher.judge_and_wait() catch io.Error(e) {
      if snapshot.is_outage(e.reason) { wait_to_retry(e) } else { fail e }
    }
  }
}

fn Watcher.judge_and_wait(edit self) {
  // The reports are only ever of the reading that has just settled, judged as a scan judges it.
  claim before publish(_, history, _, _) {
    last Settler.next_settled returned settled
      and history.review.snapshot == settled
      and history.review.thresholds == old @options.thresholds
  }

  // The short report is laid out from that same history.
  claim before publish(_, history, shown, _) {
    last reports.short_report(history, _, _) returned shown
  }

  settled = @settler.next_settled()
  time = minute(@local.to_local(Clock.now()))
  history = match @published {
    some(earlier) => earlier.next(settled, time)
    none => History.begin(Review.of(settled, @options.thresholds))
  }

  report = reports.short_report(history, time, @options.by_word)
  publish(@folder, history, report, edit @lock) catch io.Error(e) { return wait_to_retry(e) }
  judged = copy history.review.snapshot
  is_unchanged = @published is some(earlier) and judged.looks_like(earlier.review.snapshot)
  if not (@has_printed and is_unchanged) { Console.print(report) }
  @has_printed = true
  @published = history
  @settler.wait_for_change(judged)
}

fn wait_to_retry(failure: io.Error) {
  Log.line("words: the reports may be out of date, and will be tried again: {failure}")
  _ = tasks.sleep(retry_after)
}

fn recall(folder: Path, thresholds: Thresholds) -> History? {
  encoded = io.read("{folder}/{memory.file_name}") catch io.Error { reason: :missing, .. } {
    return none
  }

  history = memory.decode(encoded, thresholds) else {
    Log.line("words: {memory.file_name} is damaged, so earlier causes are lost")
    return none
  }

  // No change of the teachers' would explain the findings that another order brings.
  if not history.review.snapshot.is_in_order() {
    Log.line("words: an earlier version took the lessons in another order, so its causes are lost")
    return none
  }

  history
}

// Such as 2027-01-09 14:05.
fn minute(now: zone.LocalTime) -> Text {
  "{now.date} {now.time.hour.zero_pad(2)}:{now.time.minute.zero_pad(2)}"
}

// The system releases the lock however this process ends.
fn lock_folder(folder: Path, edit lock: io.Lock?) {
  io.make_folders(folder)
  lock = none  // The old one would keep the new one out.
  lock = io.lock("{folder}/", 0s) catch io.Error { reason: :busy, .. } { fail FolderInUse {} }
}

fn publish(folder: Path, history: History, report: Str, edit lock: io.Lock?) {
  // A lock from the start isn't enough, since the folder may have been deleted or replaced.
  claim before io.save(_, _) { io.lock returned _ }

  lock_folder(folder, edit lock)

  // This comes first, so that a cause that anyone has been shown is never forgotten.
  io.save("{folder}/{memory.file_name}", memory.encode(history))
  io.save("{folder}/{reports.words_file}", reports.word_index(history.review))
  io.save("{folder}/{reports.findings_file}", reports.findings_with_causes(history))
  io.save("{folder}/{reports.short_report_file}", report)
}
