// These tests run the real main on a simulated machine, and so do those in scenes/.
import io
import random
import tasks
import server/scenarios {
  CommandResult, HostProcess, read_file, run_command, start_command, wait, write_file,
}
import ./samples { Draft, list_text, random_lines }

// Runs a test on a machine that has just these files.
pub fn with_files(files: [(Str, [u8])], scene: fn()) {
  scenarios.run(main, autostart: false, files: files, scene)
}

// Runs a test on a machine with a curriculum in c, which has no findings.
pub fn with_curriculum(scene: fn()) {
  files: List<(Str, [u8])> = [
    ("c/word-forms.txt", "ᏩᏯ, ᎠᏂᏩᏯ  # wolf\n"),
    ("c/1 Animals/1 wolf.txt", "teach: ᏩᏯ\n"),
    ("c/1 Animals/2 dog.txt", "teach: ᎩᏟ\n"),
    ("c/2 Stories/1 night.txt", "# At night\nᎠᏂᏩᏯ. ᎩᏟ!\n"),
  ]
  with_files(files, scene)
}

// The lessons in example/, and its list.
pub const example: List<(Str, [u8])> = [
  ("c/word-forms.txt", "ᎣᏏᏲ, ᏏᏲ, osiyo\nᏩᏯ, ᎠᏂᏩᏯ, waya\nᎩᏟ, gitli\n"),
  ("c/1 Greetings/1 hello.txt", "# Hello, and thank you\nteach: ᎣᏏᏲ, ᏩᏙ\n\nᎣᏏᏲ! ᏩᏙ.\n"),
  ("c/2 Animals/1 dog.txt", "# The dog\nteach: ᎩᏟ\nreview: ᏩᏙ\n\nᏏᏲ, ᎩᏟ!\n"),
  ("c/2 Animals/2 wolf.txt", "# The wolf\nteach: ᏩᏯ\n\nᎣᏏᏲ, ᏩᏯ!\n"),
  ("c/3 Stories/1 night.txt", "# The dog meets the wolves\nᎣᏏᏲ, ᎠᏂᏩᏯ!\nᏏᏲ, ᎩᏟ!\n"),
]

// Runs a command on a machine that has just these files.
pub fn expect_run(command: Str, files: [(Str, [u8])], expected: CommandResult) {
  with_files(files, () => { expect run_command(command) == expected })
}

pub const watch_command = "watch c --reports r"

// Runs a test on a machine with these files, once a watcher has made its first report.
pub fn with_watcher(files: [(Str, [u8])], scene: fn(HostProcess)) {
  with_files(files, () => {
    running = start_command(watch_command)
    wait(1m)
    scene(running)
  })
}

pub fn stop(process: HostProcess) {
  process.signal(:kill)
  expect process.wait_for_exit(1s) is not none
}

// Returns the short report after a reshuffle. It's tried with the watcher running, and with it
// stopped meanwhile.
pub fn report_after(running: HostProcess, reshuffle: fn()) -> Text {
  is_stopped = each(false, true)
  if is_stopped { stop(running) }
  reshuffle()
  if is_stopped { _ = start_command(watch_command) }
  wait(1m)
  saved("report.txt")
}

// The same, but returns just the section on premature uses.
pub fn uses_after(running: HostProcess, reshuffle: fn()) -> Text {
  report = report_after(running, reshuffle)
  copy (report.split_text("\n\n").get(1) else panic("every report has that section"))
}

// Puts a new file in the old one's place, as `sed -i` and many editors do.
pub fn substitute(path: Path, from: Str, to: Str) {
  io.save(path, io.read_text(path).replace(from, to))
}

pub fn move_contents(from: Path, to: Path) {
  io.make_folders(to)
  for name in io.list_names(from) { io.rename("{from}/{name}", "{to}/{name}") }
}

// Saves, drags or deletes something at random.
pub fn change_something(top: Path, edit rng: random.Rng) {
  (unit, other) = (rng.below(4), rng.below(4))
  (name, new_name) = (rng.below(3), rng.below(3))
  act = rng.below(9)
  text = Draft.random(edit rng).text()
  list = list_text(random_lines(edit rng))
  {
    io.make_folders("{top}/{unit}")
    match act {
      0..=2 => io.save("{top}/{unit}/{name}.txt", text)
      3 | 4 => io.rename("{top}/{unit}/{name}.txt", "{top}/{other}/{new_name}.txt")
      5 => io.rename("{top}/{unit}", "{top}/{other}")
      6 => io.remove("{top}/{unit}/{name}.txt")
      7 => io.save("{top}/known-words.txt", list)
      else => io.save("{top}/word-forms.txt", list)
    }
  } catch io.Error { reason: :missing | :not_empty | :exists, .. } {}  // It may be another writer's.
}

// The pauses are both shorter and longer than the quiet period.
pub fn meddle(seed: u64) {
  var rng = random.new(seed)
  for _ in 0..6 {
    change_something("c", edit rng)
    _ = tasks.sleep(100ms * rng.below(130))
  }
}

pub fn saved(name: Str) -> Text { read_file("r/{name}") else "(missing)" }

pub fn without_causes(findings: Str) -> Text {
  findings.split('\n').filter(line => not line.starts_with("    since ")).join("\n")
}

// Returns the lines of a short report, apart from those below each cause of premature uses.
pub fn without_uses(report: Str) -> Text {
  (uses, some(rest)) = report.cut_text("Long gaps") else panic("every report has that heading")
  uses.split('\n').filter(line => not line.starts_with("    ")).join("\n") + rest
}

pub const no_lessons =
  "No lessons were found. A lesson is a .txt file directly in a numbered folder"

pub fn first_problem(report: Str) -> Text? {
  copy try (try report.cut_text("\nProblems: ").1).lines().get(1)
}

test "a scan of a sound curriculum finds nothing" with scenarios {
  with_curriculum(() => {
    stdout = """
      Checked 3 lessons in 2 units.

      Used before they're taught: 0

      Long gaps in practice: 0

      """
    expect run_command("scan c") == CommandResult { stdout }
  })
}

test "a scan prints every finding and problem" with scenarios {
  with_curriculum(() => {
    write_file("c/word-forms.txt", "ᏩᏯ, ᎠᏂᏩᏯ, waya, aniwaya\nᎩᏟ gitli")
    write_file("c/01 First/a\nb.txt", "teach: ᎣᏏᏲ\nᎠᏂᏩᏯ Osiyo")
    write_file("c/Drafts/1.txt", "")
    stdout = """
      Checked 4 lessons in 3 units.

      Problems: 2
        word-forms.txt, line 2: "ᎩᏟ gitli" isn't one word form, so it isn't linked
        "1 Animals" and "01 First" have the same number, and are taken in that order

      Used before they're taught: 1
        Osiyo in "01 First/a\u{fffd}b.txt", line 2: never taught

      Long gaps in practice: 3
        ᏩᏯ / ᎠᏂᏩᏯ / waya / …: missing from 1 lesson between "1 Animals/1 wolf.txt" and "01 First/a\u{fffd}b.txt"
        ᎩᏟ: missing from 1 lesson between "1 Animals/2 dog.txt" and "2 Stories/1 night.txt"
        ᎣᏏᏲ: missing from the last 1 lesson, after "01 First/a\u{fffd}b.txt"

      Not checked: 1
        "Drafts"

      """
    expect run_command("scan c --gap 0") == CommandResult { exit_code: 1, stdout }
  })
}

test "without options or a list, a long gap is over ten lessons and no forms are linked"
    with scenarios {
  with_curriculum(() => {
    for at in 0..10 { write_file("c/3/{at}.txt", "") }
    expect run_command("scan c").exit_code == 0
    write_file("c/3/10.txt", "")
    expect run_command("scan c").stdout.contains("Long gaps in practice: 2\n")

    io.remove("c/word-forms.txt")
    stdout = run_command("scan c").stdout
    expect stdout.contains("No forms are linked, without word-forms.txt")
    expect stdout.contains(`ᎠᏂᏩᏯ in "2 Stories/1 night.txt", line 2: never taught`)
  })
}

test "punctuation after a number changes neither its place nor which number it is" with scenarios {
  with_curriculum(() => {
    write_file("c/Unit 3: Birds/1. owl.txt", "teach: ᎤᎫᎫ")
    write_file("c/Unit 3: Birds/1.5 owls.txt", "ᎤᎫᎫ")
    write_file("c/Unit 3.1: Owls/1.txt", "ᎤᎫᎫ")
    expect run_command("scan c").exit_code == 0

    write_file("c/2. Songs/1.txt", "")
    expect run_command("scan c").stdout.contains(`"2 Stories" and "2. Songs" have the same number`)
  })
}

test "a scan that couldn't read everything ends with 2" with scenarios {
  with_curriculum(() => {
    write_file("c/1 Animals/3 cat.txt", [0xff])
    scanned = run_command("scan c")
    expect scanned.exit_code == 2 and scanned.stdout.contains("3 cat.txt\" can't be read")
    expect run_command("scan x")
      == CommandResult { exit_code: 2, stderr: "words: \"x\": no such file or folder\n" }
    expect run_command("scan c --gap -1").exit_code == 2
  })
}

test "units and lessons go by their numbers, however those are written" with scenarios {
  files: List<(Str, [u8])> = [
    ("c/word-forms.txt", "ᏩᏯ, waya\n"),
    ("c/Unit 2/10 story.txt", "ama waya\n"),
    ("c/Unit 2/9 water.txt", "teach: ama\n"),
    ("c/3. Birds/1.txt", "uguku\n"),
    ("c/3.1 Owls/1.txt", "teach: uguku\ntlameha\n"),
    ("c/3b Bats/1.txt", "teach: tlameha\nuguku\n"),
    ("c/10 Wolves/1.txt", "teach: ᏩᏯ\n"),
  ]
  stdout = """
    Checked 6 lessons in 5 units.

    Used before they're taught: 3
      waya in "Unit 2/10 story.txt", line 1: not taught until "10 Wolves/1.txt"
      uguku in "3. Birds/1.txt", line 1: not taught until "3.1 Owls/1.txt"
      tlameha in "3.1 Owls/1.txt", line 2: not taught until "3b Bats/1.txt"

    Long gaps in practice: 0

    """
  expect_run("scan c", files, CommandResult { exit_code: 1, stdout })
}

test "drafts and backups are ignored, and other folders are listed as not checked" with scenarios {
  files: List<(Str, [u8])> = [
    ("c/2 Animals/1.txt", "teach: ᏩᏯ\n"),
    ("c/2 Stories/1.txt", "ᏩᏯ\n"),
    ("c/2 Stories/.draft.txt", "yona\n"),
    ("c/2 Stories/~lock.txt", "yona\n"),
    ("c/2 Stories/1.txt~", "yona\n"),
    ("c/2 Stories/#1.txt#", "yona\n"),
    ("c/2 Stories/old/1.txt", "yona\n"),
    ("c/Drafts/1.txt", "yona\n"),
  ]
  stdout = """
    Checked 2 lessons in 2 units.

    Problems: 2
      No forms are linked, without word-forms.txt
      "2 Animals" and "2 Stories" have the same number, and are taken in that order

    Used before they're taught: 0

    Long gaps in practice: 0

    Not checked: 2
      "2 Stories/old"
      "Drafts"

    """
  expect_run("scan c", files, CommandResult { stdout })
}

test "a word is reported after eleven lessons without it, and not after ten" with scenarios {
  files: List<(Str, [u8])> = [
    ("c/word-forms.txt", "ᏩᏯ, waya\n"),
    ("c/1 a/1.txt", "teach: ama, ᏩᏯ\n"),
    ("c/1 a/2.txt", "waya\n"),
    ("c/1 a/3.txt", ""),
    ("c/1 a/4.txt", ""),
    ("c/1 a/5.txt", ""),
    ("c/1 a/6.txt", ""),
    ("c/1 a/7.txt", ""),
    ("c/1 a/8.txt", ""),
    ("c/1 a/9.txt", ""),
    ("c/1 a/10.txt", ""),
    ("c/1 a/11.txt", ""),
    ("c/1 a/12.txt", ""),
  ]
  stdout = """
    Checked 12 lessons in 1 unit.

    Used before they're taught: 0

    Long gaps in practice: 1
      ama: missing from the last 11 lessons, after "1 a/1.txt"

    """
  expect_run("scan c", files, CommandResult { exit_code: 1, stdout })
}

test "a lesson that can't be read counts as an empty one" with scenarios {
  files: List<(Str, [u8])> = [
    ("c/word-forms.txt", "ᏩᏯ, waya\n"),
    ("c/1 a/1.txt", "teach: ama\n"),
    ("c/1 a/2.txt", "teach: waya\nama\n\0"),
    ("c/1 a/3.txt", "ama waya\n"),
  ]
  stdout = """
    Checked 3 lessons in 1 unit.

    Problems: 1
      "1 a/2.txt" can't be read: it isn't saved as UTF-8 text

    Used before they're taught: 1
      waya in "1 a/3.txt", line 1: never taught

    Long gaps in practice: 1
      ama: missing from 1 lesson between "1 a/1.txt" and "1 a/3.txt"

    """
  expect_run("scan c --gap 0", files, CommandResult { exit_code: 2, stdout })
}

test "a command that can't begin prints only why, and ends with 2" with scenarios {
  files: List<(Str, [u8])> = [("c/word-forms.txt", "ᏩᏯ, waya\n"), ("c/1 a/1.txt", "teach: waya\n")]
  with_files(files, () => {
    for (command, reason) in [
      ("watch c --reports c/r", "outside"),
      ("scan nowhere", "nowhere"),
      ("scan c --learned 0", "learned"),
    ] {
      refused = run_command(command)
      expect refused.exit_code == 2 and refused.stdout == "" and refused.stderr.contains(reason)
    }
  })
}
