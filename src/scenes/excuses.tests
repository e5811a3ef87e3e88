// Known, previewed, retired and learned words, in a scan and then under the watcher.
import server/scenarios { CommandResult, run_command, start_command, wait, write_file }
import ../main { expect_run, report_after, saved, stop, watch_command, with_curriculum }

test "a known word is excused as far as teaching it would reach, and still has gaps"
    with scenarios {
  files: List<(Str, [u8])> = [
    ("c/word-forms.txt", "ᎠᎹ, ama\nᎠᎹ, a:ma\n"),
    ("c/known-words.txt", "ama, Meli edoda # wado\n"),
    ("c/1 a/1.txt", "ᎠᎹ a:ma\nMeli meli wado edoda\n"),
    ("c/1 a/2.txt", "teach: edoda\n"),
    ("c/1 a/3.txt", ""),
    ("c/1 a/4.txt", ""),
  ]
  stdout = """
    Checked 4 lessons in 1 unit.

    Used before they're taught: 3
      a:ma in "1 a/1.txt", line 1: never taught
      meli in "1 a/1.txt", line 2: never taught
      wado in "1 a/1.txt", line 2: never taught

    Long gaps in practice: 1
      edoda: missing from the last 2 lessons, after "1 a/2.txt"

    Excused: 3
      ᎠᎹ in "1 a/1.txt", line 1: never taught (known)
      Meli in "1 a/1.txt", line 2: never taught (known)
      edoda in "1 a/1.txt", line 2: not taught until "1 a/2.txt" (known)

    """
  expect_run("scan c --gap 1 --all", files, CommandResult { exit_code: 1, stdout })
}

test "known words that can't be read excuse nothing, and the scan ends with 2" with scenarios {
  files: List<(Str, [u8])> = [
    ("c/word-forms.txt", "# none yet\n"),
    ("c/known-words.txt", "Meli\n\0"),
    ("c/1 a/1.txt", "Meli\n"),
  ]
  stdout = """
    Checked 1 lesson in 1 unit.

    Problems: 1
      "known-words.txt" can't be read: it isn't saved as UTF-8 text

    Used before they're taught: 1
      Meli in "1 a/1.txt", line 1: never taught

    Long gaps in practice: 0

    """
  expect_run("scan c --all", files, CommandResult { exit_code: 2, stdout })
}

test "a preview excuses its words anywhere in its lesson, and in no other" with scenarios {
  files: List<(Str, [u8])> = [
    ("c/word-forms.txt", "ᏩᏯ, waya\n"),
    ("c/known-words.txt", "Meli\n"),
    ("c/1 a/1.txt", "preview: Meli, yona\nwaya Meli\n PREVIEW : ᏩᏯ\n"),
    ("c/1 a/2.txt", "waya yona\n"),
    ("c/1 a/3.txt", "teach: ᏩᏯ\n"),
  ]
  stdout = """
    Checked 3 lessons in 1 unit.

    Used before they're taught: 2
      waya in "1 a/2.txt", line 1: not taught until "1 a/3.txt"
      yona in "1 a/2.txt", line 1: never taught

    Long gaps in practice: 0

    Excused: 2
      waya in "1 a/1.txt", line 2: not taught until "1 a/3.txt" (previewed)
      Meli in "1 a/1.txt", line 2: never taught (known)

    """
  expect_run("scan c --all", files, CommandResult { exit_code: 1, stdout })
}

test "a gap is excused if a rest begins in time, and is otherwise reported whole" with scenarios {
  files: List<(Str, [u8])> = [
    ("c/word-forms.txt", "# none yet\n"),
    ("c/1 a/1.txt", "teach: ama\n"),
    ("c/1 a/2.txt", "teach: gitli\n"),
    ("c/1 a/3.txt", "teach: waya\n"),
    ("c/1 a/4.txt", "Retire: ama, gitli\n"),
    ("c/1 a/5.txt", "retire: gitli, yona\npreview: waya\n"),
    ("c/1 a/6.txt", ""),
  ]
  stdout = """
    Checked 6 lessons in 1 unit.

    Used before they're taught: 0

    Long gaps in practice: 2
      ama: missing from the last 5 lessons, after "1 a/1.txt"
      waya: missing from the last 3 lessons, after "1 a/3.txt"

    Excused: 1
      gitli: missing from the last 4 lessons, after "1 a/2.txt" (retired in "1 a/4.txt")

    """
  expect_run("scan c --gap 2 --all", files, CommandResult { exit_code: 1, stdout })
}

test "a rest outlasts a review, and ends when the word is taught again" with scenarios {
  files: List<(Str, [u8])> = [
    ("c/word-forms.txt", "ᎩᏟ, gitli\n"),
    ("c/1 a/1.txt", "teach: ᎩᏟ\nretire: gitli\n"),
    ("c/1 a/2.txt", ""),
    ("c/1 a/3.txt", ""),
    ("c/1 a/4.txt", ""),
    ("c/1 a/5.txt", ""),
    ("c/1 a/6.txt", "review: ᎩᏟ\n"),
    ("c/1 a/7.txt", ""),
    ("c/1 a/8.txt", ""),
    ("c/1 a/9.txt", ""),
    ("c/1 a/10.txt", "teach: gitli\n"),
    ("c/1 a/11.txt", ""),
    ("c/1 a/12.txt", ""),
  ]
  stdout = """
    Checked 12 lessons in 1 unit.

    Used before they're taught: 0

    Long gaps in practice: 1
      ᎩᏟ / gitli: missing from the last 2 lessons, after "1 a/10.txt"

    Excused: 2
      ᎩᏟ / gitli: missing from 4 lessons between "1 a/1.txt" and "1 a/6.txt" (retired in "1 a/1.txt")
      ᎩᏟ / gitli: missing from 3 lessons between "1 a/6.txt" and "1 a/10.txt" (retired in "1 a/1.txt")

    """
  expect_run("scan c --gap 1 --all", files, CommandResult { exit_code: 1, stdout })
}

test "a scan passes when every finding is excused" with scenarios {
  files: List<(Str, [u8])> = [
    ("c/word-forms.txt", "ᎺᎵ, Meli\n"),
    ("c/known-words.txt", "# the cast\nᎺᎵ\nRead aloud.\n"),
    ("c/plan.docx", "x"),
    ("c/1 a/1.txt", "teach: ᏩᏯ\nretire: ᏩᏯ\nRead aloud: Meli, ᏩᏯ!\n"),
    ("c/1 a/2.txt", "preview: ᎩᏟ\nᎺᎵ ᎩᏟ\n"),
    ("c/1 a/3.txt", "teach: ᎩᏟ\n"),
  ]
  stdout = """
    Checked 3 lessons in 1 unit.

    Used before they're taught: 0

    Long gaps in practice: 0

    Excused: 6

    Not checked: 1
      "plan.docx"

    """
  expect_run("scan c --gap 1", files, CommandResult { stdout })
}

test "a word is learned by the lessons that have had it since it was last taught" with scenarios {
  files: List<(Str, [u8])> = [
    ("c/word-forms.txt", "ᏩᏯ, waya\n"),
    ("c/1 a/1.txt", "waya\n"),
    ("c/1 a/2.txt", "teach: ᏩᏯ\n"),
    ("c/1 a/3.txt", "waya ᏩᏯ\nwaya\n"),
    ("c/1 a/4.txt", ""),
    ("c/1 a/5.txt", ""),
    ("c/1 a/6.txt", ""),
    ("c/1 a/7.txt", ""),
    ("c/1 a/8.txt", "review: waya\n"),
    ("c/1 a/9.txt", ""),
    ("c/1 a/10.txt", ""),
    ("c/1 a/11.txt", ""),
    ("c/1 a/12.txt", "teach: waya\n"),
    ("c/1 a/13.txt", ""),
    ("c/1 a/14.txt", ""),
  ]
  stdout = """
    Checked 14 lessons in 1 unit.

    Used before they're taught: 1
      waya in "1 a/1.txt", line 1: not taught until "1 a/2.txt"

    Long gaps in practice: 2
      ᏩᏯ / waya: missing from 4 lessons between "1 a/3.txt" and "1 a/8.txt"
      ᏩᏯ / waya: missing from the last 2 lessons, after "1 a/12.txt"

    Excused: 1
      ᏩᏯ / waya: missing from 3 lessons between "1 a/8.txt" and "1 a/12.txt" (learned)

    """
  expect_run("scan c --gap 1 --learned 3 --all", files, CommandResult { exit_code: 1, stdout })
}

test "words that share a form rest and are learned apart, and retired comes first" with scenarios {
  files: List<(Str, [u8])> = [
    ("c/word-forms.txt", "ᎠᎹ, ama\nᎠᎹ, a:ma\n"),
    ("c/1 a/1.txt", "retire: yona\n"),
    ("c/1 a/2.txt", "teach: ᎠᎹ\n"),
    ("c/1 a/3.txt", "ama\nretire: ama\n"),
    ("c/1 a/4.txt", "teach: yona\n"),
    ("c/1 a/5.txt", ""),
    ("c/1 a/6.txt", ""),
  ]
  stdout = """
    Checked 6 lessons in 1 unit.

    Used before they're taught: 0

    Long gaps in practice: 2
      ᎠᎹ / a:ma: missing from the last 4 lessons, after "1 a/2.txt"
      yona: missing from the last 2 lessons, after "1 a/4.txt"

    Excused: 1
      ᎠᎹ / ama: missing from the last 3 lessons, after "1 a/3.txt" (retired in "1 a/3.txt")

    """
  expect_run("scan c --gap 1 --learned 2 --all", files, CommandResult { exit_code: 1, stdout })
}

test "an excused finding is counted, and only listed by --all and in findings.txt" with scenarios {
  with_curriculum(() => {
    _ = start_command(watch_command)
    wait(1m)
    write_file("c/2 Stories/2 day.txt", "Meli")
    wait(1m)
    write_file("c/known-words.txt", "Meli")
    write_file("c/plan.docx", "")
    wait(1m)
    counts = """
      Checked 4 lessons in 2 units.

      Used before they're taught: 0

      Long gaps in practice: 0

      Excused: 1

      """
    listed = "  Meli in \"2 Stories/2 day.txt\", line 1: never taught (known)\n"
    rest = "\nNot checked: 1\n  \"plan.docx\"\n"
    expect run_command("scan c") == CommandResult { stdout: counts + rest }
    expect run_command("scan c --all") == CommandResult { stdout: counts + listed + rest }
    expect saved("findings.txt") == counts + listed + rest
    expect saved("report.txt") == "2027-03-01 09:02. {counts}{rest}"
  })
}

test "a finding that was excused meanwhile doesn't get its old cause back" with scenarios {
  with_curriculum(() => {
    running = start_command(watch_command)
    wait(1m)
    write_file("c/2 Stories/2 day.txt", "Meli")
    wait(1m)
    write_file("c/known-words.txt", "Meli")
    wait(1m)
    report = report_after(running, () => write_file("c/known-words.txt", "# Meli"))
    expect report.contains(`New, because "known-words.txt" was edited:`)
    expect not report.contains("Excused")
  })
}

test "both commands take a --learned of at least 1" with scenarios {
  with_curriculum(() => {
    for command in ["scan c", watch_command] {
      refused = run_command("{command} --learned {each("0", "-1", "x")}")
      expect refused.exit_code == 2 and refused.stderr.contains("--learned")
    }

    _ = start_command("{watch_command} --gap 0 --learned 1")
    wait(1m)
    expect saved("findings.txt").ends_with("night.txt\" (learned)\n")
    expect run_command("scan c --gap 0 --learned 1 --all")
      == CommandResult { stdout: saved("findings.txt") }
    expect run_command("scan c --gap 0 --learned {Int.max_value()}")
      == run_command("scan c --gap 0")
  })
}

test "a gap that another --learned brings has no known cause, and the others keep theirs"
    with scenarios {
  with_curriculum(() => {
    running = start_command("{watch_command} --gap 1 --learned 2")
    wait(1m)
    write_file("c/2 Stories/2 day.txt", "ᎠᎹ")
    write_file("c/2 Stories/3 noon.txt", "")
    wait(1m)
    expect saved("report.txt").ends_with("practice: 0\n\nExcused: 2\n")
    stop(running)
    _ = start_command("{watch_command} --gap 1")
    wait(1m)
    expect saved("report.txt").contains(`New, because "2 Stories/2 day.txt" was added:`)
    expect saved("report.txt").contains("practice: 2\n  There already, with no known cause:")
  })
}
