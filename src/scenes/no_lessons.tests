// A folder that has no lessons, in a scan and under the watcher.
import file_details
import io
import random
import server/scenarios {
  CommandResult, power_loss, read_file, run_command, start_command, wait, write_file,
}
import ../main {
  change_something, expect_run, first_problem, move_contents, no_lessons, saved, stop,
  watch_command, with_curriculum, with_files,
}

test "a scan of a unit's folder says that it found no lessons, and ends with 2" with scenarios {
  files: List<(Str, [u8])> = [
    ("c/word-forms.txt", "# none yet\n"),
    ("c/3 Stories/1 night.txt", "ᎣᏏᏲ, ᏩᏯ!\n"),
  ]
  stdout = """
    Checked 0 lessons in 0 units.

    Problems: 2
      No lessons were found. A lesson is a .txt file directly in a numbered folder
      No forms are linked, without word-forms.txt

    Used before they're taught: 0

    Long gaps in practice: 0

    Not checked: 1
      "1 night.txt"

    """
  expect_run(`scan "c/3 Stories"`, files, CommandResult { exit_code: 2, stdout })
}

test "a unit that has no text files has no lessons" with scenarios {
  files: List<(Str, [u8])> = [
    ("c/word-forms.txt", "# none yet\n"),
    ("c/1 a/1.docx", "teach: ama\n"),
  ]
  stdout = """
    Checked 0 lessons in 1 unit.

    Problems: 1
      No lessons were found. A lesson is a .txt file directly in a numbered folder

    Used before they're taught: 0

    Long gaps in practice: 0

    Not checked: 1
      "1 a/1.docx"

    """
  expect_run("scan c", files, CommandResult { exit_code: 2, stdout })
}

test "an empty lesson is still a lesson" with scenarios {
  files: List<(Str, [u8])> = [("c/word-forms.txt", "# none yet\n"), ("c/1 a/1.txt", "")]
  stdout = """
    Checked 1 lesson in 1 unit.

    Used before they're taught: 0

    Long gaps in practice: 0

    """
  expect_run("scan c", files, CommandResult { stdout })
}

// None of these is a lesson, and some are problems of their own.
const not_lessons: List<(Str, [u8])> = [
  ("c/1.txt", "a"),
  ("c/Drafts/1.txt", "a"),
  ("c/1/1.docx", "a"),
  ("c/01/.1.txt", "a"),
  ("c/1/old.txt/1.txt", "a"),
  ("c/2/locked.txt", "a"),
  ("c/word-forms.txt", "a b, c d, e f, g h, i j"),
]

test "whatever else is there, the first problem is that there are no lessons, just when it's so" (
  is_there: [Bool; 7],
) with scenarios {
  with_files([], () => {
    io.make_folders("c")
    for at, (path, contents) in not_lessons {
      if is_there[at] { write_file(path, contents) }
    }

    if io.exists("c/2") { file_details.chmod("c/2", 0) }
    running = start_command(watch_command)
    wait(15s)
    scanned = run_command("scan c")
    expect scanned.exit_code == 2 and running.exit_code() is none
    expect saved("findings.txt") == scanned.stdout
    for report in [scanned.stdout, saved("report.txt"), running.stdout()] {
      expect first_problem(report) == "  {no_lessons}"
    }

    // One lesson is enough, even if it's empty or can't be read.
    for is_readable in [true, false] {
      write_file("c/3/1.txt", if is_readable { [] } else { [0xff] })
      wait(15s)
      for report in [run_command("scan c").stdout, saved("report.txt"), saved("findings.txt")] {
        expect report.contains("Checked 1 lesson") and not report.contains(no_lessons)
      }
    }
  })
}

test "the first lessons that the watcher ever sees count as added" with scenarios {
  with_files([], () => {
    io.make_folders("c")
    _ = start_command(watch_command)
    wait(1m)
    if each(false, true) {
      power_loss()
      _ = start_command(watch_command)
    }

    write_file("c/1/a.txt", "ᎠᎹ")
    wait(1m)
    expect saved("report.txt").contains(`New, because "1/a.txt" was added:`)
  })
}

test "a move is still the cause after everything is taken out and put back" with scenarios {
  with_curriculum(() => {
    write_file("c/2 Stories/2 day.txt", "ᎠᎹ")
    running = start_command(watch_command)
    wait(1m)
    io.rename("c/1 Animals/2 dog.txt", "c/2 Stories/3 dog.txt")
    wait(1m)
    move_contents("c", "away")
    wait(1m)
    expect running.stdout().count("Checked") == 3 and running.stdout().count(no_lessons) == 1
    expect saved("findings.txt") == run_command("scan c").stdout

    move_contents("away", "c")
    wait(1m)
    report = """
      2027-03-01 09:03. Checked 4 lessons in 2 units.

      Used before they're taught: 2 (1 new)
        New, because "1 Animals/2 dog.txt" was moved to "2 Stories/3 dog.txt":
          ᎩᏟ in "2 Stories/1 night.txt", line 2: not taught until "2 Stories/3 dog.txt"
        There already, with no known cause:
          ᎠᎹ in "2 Stories/2 day.txt", line 1: never taught

      Long gaps in practice: 0

      """
    expect saved("report.txt") == report and running.stdout().ends_with("{report}\n")
    expect saved("findings.txt").contains("\n    since 2027-03-01 09:01, because \"1 Animals/2 dog")
  })
}

// Each of these takes a minute, while the lessons are away.
type Interlude = idle | other_list | empty_unit | restart
type Interludes = List<Interlude> where it.size <= 2

test "after any spell without lessons, the reports are those of a watcher that never saw it" (
  seed: u64,
  spells: [Interludes; 3],
) with scenarios {
  with_files([], () => {
    write_file("c/9/last.txt", "a b c")
    (command, twin_command) = ("{watch_command} --gap 1", "watch c --reports expected --gap 1")
    var running = start_command(command), twin = start_command(twin_command)
    wait(1m)

    var rng = random.new(seed)
    for spell in spells {
      var printed = running.stdout().count("Checked")
      stop(twin)
      move_contents("c", "away")
      wait(1m)
      expect running.stdout().count("Checked") == printed + 1
      for interlude in spell {
        match interlude {
          :idle => {}
          :other_list => write_file("c/word-forms.txt", "a, b, c")
          :empty_unit => io.make_folders("c/5")
          :restart => {
            stop(running)
            running = start_command(command)
          }
        }

        wait(1m)
        expect saved("findings.txt") == run_command("scan c --gap 1 --all").stdout
      }

      // The lessons may come back changed.
      for _ in 0..rng.below(3) * 3 { change_something("away", edit rng) }

      printed = running.stdout().count("Checked")
      for name in io.list_names("c") { io.remove("c/{name}") }
      move_contents("away", "c")
      twin = start_command(twin_command)
      wait(1m)
      expect running.stdout().count("Checked") == printed + 1
      for name in ["findings.txt", "report.txt", "words.txt"] {
        expect saved(name) == read_file("expected/{name}")
      }
    }
  })
}
