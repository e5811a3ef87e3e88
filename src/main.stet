// words scan CURRICULUM
// words watch CURRICULUM --reports FOLDER
import cli
import io
import ./gaps { LessonCount, Thresholds }
import ./reports
import ./review { Review }
import ./snapshot { Snapshot }
import ./watcher

// Finds words that lessons use before they're taught, and long gaps in their practice.
type Command =
  | scan(curriculum: cli.File, Scan)       // print every finding, once
  | watch(curriculum: cli.File, Watching)  // keep reports up to date as lessons change

const usual_gap = 10

data Scan {
  gap: Size = usual_gap,  // report a word that's missing from more lessons in a row than this
  learned: LessonCount?,  // excuse the gaps of a word once it has been in this many lessons
  all: Bool,              // list the excused findings too
  by_word: Bool,          // show each premature word on one line
}

data Watching {
  reports: cli.File,          // where to keep the reports, outside the curriculum
  gap: Size = usual_gap,      // report a word that's missing from more lessons in a row than this
  learned: LessonCount?,      // excuse the gaps of a word once it has been in this many lessons
  settle: QuietPeriod = 10s,  // how long nothing has to change before a reshuffle is judged
  by_word: Bool,              // show each premature word on one line of the short report
}

type QuietPeriod = Duration where it > 0s

Command is cli.Cli

Watching is cli.Cli {
  reports as "--reports FOLDER"
  gap as "--gap LESSONS"
  learned as "--learned LESSONS"
  settle as "--settle TIME"
}

Scan is cli.Cli {
  gap as "--gap LESSONS"
  learned as "--learned LESSONS"
}

const found_something: u8 = 1
const could_not_check: u8 = 2

// This and `run` are inline, since a review that ends in main is left for the system to free. That
// saves 5% of a large scan's time.
inline fn scan(curriculum: Path, options: Scan) -> u8 {
  // It gives the all-clear just when there are lessons, all was read, and nothing is reported.
  claim if succeeds {
    last Review.of returned judged
      and (result == 0)
        == (judged.lessons.size > 0
          and judged.snapshot.unread.size == 0
          and judged.findings.size == 0)
  }

  // Without lessons, it ends as a check that couldn't be made.
  claim if succeeds {
    last Snapshot.read returned found and (found.lessons.size > 0 or result == 2)
  }

  thresholds = Thresholds { longest_gap: options.gap, learned: options.learned }
  review = Review.of(Snapshot.read(curriculum), thresholds)
  io.write_stdout(reports.scan_report(review, lists_excused: options.all, by_word: options.by_word))
  if review.lessons.is_empty() or not review.snapshot.unread.is_empty() { return could_not_check }
  if review.findings.is_empty() { 0 } else { found_something }
}

fn watch(curriculum: Path, folder: Path, options: Watching) -> u8 {
  // A mistyped name shouldn't leave a reports folder behind.
  _ = io.Folder.open_to_read(curriculum)
  if io.is_within(folder, curriculum) {
    return cli.report(cli.invalid("words", "--reports has to be outside the curriculum"))
  }

  watcher.run(curriculum, folder, watcher.Options {
    thresholds: Thresholds { longest_gap: options.gap, learned: options.learned },
    quiet: options.settle,
    by_word: options.by_word,
  }) catch watcher.FolderInUse(_) {
    return io.report(could_not_check, "words: another watcher is using {folder.display()}")
  }

  0
}

inline fn run(command: Command) -> u8 {
  match command {
    :scan(curriculum, options) => scan(curriculum.path(), options)
    :watch(curriculum, options) => watch(curriculum.path(), options.reports.path(), options)
  }
}

fn main() -> u8 {
  command = cli.read<Command>("words") catch e { return cli.report(e) }
  run(command) catch e { io.report(could_not_check, "words: {e}") }
}
