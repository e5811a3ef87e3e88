// The helpers for the tests in scenes/, which run the real main on a simulated machine. Each file
// there has one subject.
import io
import random
import tasks
import server/scenarios { CommandResult, HostProcess, read_file, run_command, start_command, wait }
import ./samples { Draft, list_text, random_lines }

// Runs a test on a machine that has just these files.
pub fn with_files(files: [(Str, [u8])], scene: fn()) {
  scenarios.run(main, autostart: false, files: files, scene)
}

// Runs a test on a machine with a curriculum in c, which has no findings.
pub fn with_curriculum(scene: fn()) {
  files: List<(Str, [u8])> = [
    ("c/word-forms.txt", "ᏩᏯ, ᎠᏂᏩᏯ  # wolf\n"),
    ("c/1 Animals/1 wolf.txt", "teach: ᏩᏯ\n"),
    ("c/1 Animals/2 dog.txt", "teach: ᎩᏟ\n"),
    ("c/2 Stories/1 night.txt", "# At night\nᎠᏂᏩᏯ. ᎩᏟ!\n"),
  ]
  with_files(files, scene)
}

// The lessons in example/, and its list.
pub const example: List<(Str, [u8])> = [
  ("c/word-forms.txt", "ᎣᏏᏲ, ᏏᏲ, osiyo\nᏩᏯ, ᎠᏂᏩᏯ, waya\nᎩᏟ, gitli\n"),
  ("c/1 Greetings/1 hello.txt", "# Hello, and thank you\nteach: ᎣᏏᏲ, ᏩᏙ\n\nᎣᏏᏲ! ᏩᏙ.\n"),
  ("c/2 Animals/1 dog.txt", "# The dog\nteach: ᎩᏟ\nreview: ᏩᏙ\n\nᏏᏲ, ᎩᏟ!\n"),
  ("c/2 Animals/2 wolf.txt", "# The wolf\nteach: ᏩᏯ\n\nᎣᏏᏲ, ᏩᏯ!\n"),
  ("c/3 Stories/1 night.txt", "# The dog meets the wolves\nᎣᏏᏲ, ᎠᏂᏩᏯ!\nᏏᏲ, ᎩᏟ!\n"),
]

// Runs a command on a machine that has just these files.
pub fn expect_run(command: Str, files: [(Str, [u8])], expected: CommandResult) {
  with_files(files, () => { expect run_command(command) == expected })
}

pub const watch_command = "watch c --reports r"

// Runs a test on a machine with these files, once a watcher has made its first report.
pub fn with_watcher(files: [(Str, [u8])], scene: fn(HostProcess)) {
  with_files(files, () => {
    running = start_command(watch_command)
    wait(1m)
    scene(running)
  })
}

pub fn stop(process: HostProcess) {
  process.signal(:kill)
  expect process.wait_for_exit(1s) is not none
}

// Returns the short report after a reshuffle. It's tried with the watcher running, and with it
// stopped meanwhile.
pub fn report_after(running: HostProcess, reshuffle: fn()) -> Text {
  is_stopped = each(false, true)
  if is_stopped { stop(running) }
  reshuffle()
  if is_stopped { _ = start_command(watch_command) }
  wait(1m)
  saved("report.txt")
}

// The same, but returns just the section on premature uses.
pub fn uses_after(running: HostProcess, reshuffle: fn()) -> Text {
  report = report_after(running, reshuffle)
  copy (report.split_text("\n\n").get(1) else panic("every report has that section"))
}

// Puts a new file in the old one's place, as `sed -i` and many editors do.
pub fn substitute(path: Path, from: Str, to: Str) {
  io.save(path, io.read_text(path).replace(from, to))
}

pub fn move_contents(from: Path, to: Path) {
  io.make_folders(to)
  for name in io.list_names(from) { io.rename("{from}/{name}", "{to}/{name}") }
}

// Saves, drags or deletes something at random.
pub fn change_something(top: Path, edit rng: random.Rng) {
  (unit, other) = (rng.below(4), rng.below(4))
  (name, new_name) = (rng.below(3), rng.below(3))
  act = rng.below(9)
  text = Draft.random(edit rng).text()
  list = list_text(random_lines(edit rng))
  {
    io.make_folders("{top}/{unit}")
    match act {
      0..=2 => io.save("{top}/{unit}/{name}.txt", text)
      3 | 4 => io.rename("{top}/{unit}/{name}.txt", "{top}/{other}/{new_name}.txt")
      5 => io.rename("{top}/{unit}", "{top}/{other}")
      6 => io.remove("{top}/{unit}/{name}.txt")
      7 => io.save("{top}/known-words.txt", list)
      else => io.save("{top}/word-forms.txt", list)
    }
  } catch io.Error { reason: :missing | :not_empty | :exists, .. } {}  // It may be another writer's.
}

// The pauses are both shorter and longer than the quiet period.
pub fn meddle(seed: u64) {
  var rng = random.new(seed)
  for _ in 0..6 {
    change_something("c", edit rng)
    _ = tasks.sleep(100ms * rng.below(130))
  }
}

pub fn saved(name: Str) -> Text { read_file("r/{name}") else "(missing)" }

pub fn without_causes(findings: Str) -> Text {
  findings.split('\n').filter(line => not line.starts_with("    since ")).join("\n")
}

// Returns the lines of a short report, apart from those below each cause of premature uses.
pub fn without_uses(report: Str) -> Text {
  (uses, some(rest)) = report.cut_text("Long gaps") else panic("every report has that heading")
  uses.split('\n').filter(line => not line.starts_with("    ")).join("\n") + rest
}

pub const no_lessons =
  "No lessons were found. A lesson is a .txt file directly in a numbered folder"

pub fn first_problem(report: Str) -> Text? {
  copy try (try report.cut_text("\nProblems: ").1).lines().get(1)
}
