// Keeps the reports up to date, for as long as the program runs.
import io
import tasks
import ./reports
import ./review { Review }
import ./settling { Settler }

pub data Options { longest_gap: Size, quiet: Duration }

const retry_after = 30s

// This only ends by failing, as it does when the curriculum has gone.
pub fn run(curriculum: Path, folder: Path, options: Options) {
  var settler = Settler.start(curriculum, options.quiet)
  Log.line("words: watching {curriculum.display()}, and reporting after {options.quiet} of quiet")
  loop {
    review = Review.of(settler.next_settled(), options.longest_gap)
    publish(folder, review) catch e {
      Log.line("words: the reports are out of date, and will be tried again: {e}")
      _ = tasks.sleep(retry_after)
      continue
    }

    settler.wait_for_change(review.snapshot)
  }
}

fn publish(folder: Path, review: Review) {
  io.make_folders(folder)
  io.save("{folder}/words.txt", reports.word_index(review))
  io.save("{folder}/findings.txt", reports.all_findings(review))
}
