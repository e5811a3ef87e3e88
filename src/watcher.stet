// Keeps the reports up to date, for as long as the program runs.
import io
import system
import tasks
import zone
import ./history { History }
import ./reports
import ./review { Review }
import ./settling { Settler }

pub data Options { longest_gap: Size, quiet: Duration }

const retry_after = 30s

// This only ends by failing, as it does when the curriculum has gone.
pub fn run(curriculum: Path, folder: Path, options: Options) {
  local = zone.local(system.time_zone())
  var settler = Settler.start(curriculum, options.quiet)
  Log.line("words: watching {curriculum.display()}, and reporting after {options.quiet} of quiet")
  var published: History? = none, printed_round: Int? = none
  loop {
    snapshot = settler.next_settled()
    time = minute(local.to_local(Clock.now()))
    history = match published {
      some(earlier) => earlier.next(snapshot, time)
      none => History.begin(Review.of(snapshot, options.longest_gap))
    }

    report = reports.short_report(history, time)
    publish(folder, history, report) catch e {
      Log.line("words: the reports are out of date, and will be tried again: {e}")
      _ = tasks.sleep(retry_after)
      continue
    }

    if printed_round != history.round { Console.print(report) }
    printed_round = history.round
    settler.wait_for_change(history.review.snapshot)
    published = history
  }
}

// Such as 2027-01-09 14:05.
fn minute(now: zone.LocalTime) -> Text {
  "{now.date} {now.time.hour.zero_pad(2)}:{now.time.minute.zero_pad(2)}"
}

fn publish(folder: Path, history: History, report: Str) {
  io.make_folders(folder)
  io.save("{folder}/words.txt", reports.word_index(history.review))
  io.save("{folder}/{reports.findings_file}", reports.all_findings(history.review, history.causes))
  io.save("{folder}/report.txt", report)
}
