// words scan CURRICULUM
import cli
import io
import ./reports
import ./review { Review }
import ./snapshot { Snapshot }

// Finds words that lessons use before they're taught, and long gaps in their practice.
type Command =
  | scan(curriculum: cli.File, Scan)  // print every finding, once

data Scan {
  gap: Size = 10,  // report a word that's missing from more lessons in a row than this
}

Command is cli.Cli
Scan is cli.Cli { gap as "--gap LESSONS" }

const found_something: u8 = 1
const could_not_check: u8 = 2

fn scan(curriculum: Path, options: Scan) -> u8 {
  review = Review.of(Snapshot.read(curriculum), options.gap)
  io.write_stdout(reports.all_findings(review))
  if not review.snapshot.unread.is_empty() { return could_not_check }
  if review.findings.is_empty() { 0 } else { found_something }
}

fn run(command: Command) -> u8 {
  match command {
    :scan(curriculum, options) => scan(curriculum.path(), options)
  }
}

fn main() -> u8 {
  command = cli.read<Command>("words") catch e { return cli.report(e) }
  run(command) catch e { io.report(could_not_check, "words: {e}") }
}
