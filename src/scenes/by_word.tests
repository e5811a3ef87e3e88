// The option --by-word, in a scan and then in the watcher's short report.
import io
import random
import server/scenarios {
  CommandResult, read_file_bytes, run_command, start_command, wait, write_file,
}
import ../main {
  change_something, expect_run, saved, stop, watch_command, with_curriculum, without_causes,
  without_uses,
}

test "a word's premature uses are on one line with --by-word, and not without it" with scenarios {
  files: List<(Str, [u8])> = [
    ("c/word-forms.txt", "ᏩᏯ, waya, ᎠᏂᏩᏯ\n"),
    ("c/1 a/1.txt", "teach: osiyo\nosiyo waya\n"),
    ("c/1 a/2.txt", "Meli ᏩᏯ\nwaya\n"),
    ("c/1 a/3.txt", "review: ᏩᏯ\n"),
    ("c/2 b/1.txt", "teach: ᎠᏂᏩᏯ\nwaya\n"),
  ]
  stdout = """
    Checked 4 lessons in 2 units.

    Used before they're taught: 5
      waya / ᏩᏯ in "1 a/1.txt", line 2, and 2 more lessons: not taught until "2 b/1.txt"
      Meli in "1 a/2.txt", line 1: never taught

    Long gaps in practice: 0

    """
  expect_run("scan c --by-word", files, CommandResult { exit_code: 1, stdout })

  use_by_use = """
    Checked 4 lessons in 2 units.

    Used before they're taught: 5
      waya in "1 a/1.txt", line 2: not taught until "2 b/1.txt"
      Meli in "1 a/2.txt", line 1: never taught
      ᏩᏯ in "1 a/2.txt", line 1: not taught until "2 b/1.txt"
      waya in "1 a/2.txt", line 2: not taught until "2 b/1.txt"
      ᏩᏯ in "1 a/3.txt", line 1: not taught until "2 b/1.txt"

    Long gaps in practice: 0

    """
  expect_run("scan c", files, CommandResult { exit_code: 1, stdout: use_by_use })
}

test "a word's line counts lessons and not uses, and lines go by their first uses" with scenarios {
  files: List<(Str, [u8])> = [
    ("c/word-forms.txt", "ᎩᏟ, gitli\n"),
    ("c/1 a/1.txt", "# a walk\nyona gitli\nᎩᏟ gitli yona\n"),
    ("c/1 a/2.txt", "wado\nyona\n"),
  ]
  stdout = """
    Checked 2 lessons in 1 unit.

    Used before they're taught: 5
      yona in "1 a/1.txt", line 2, and 1 more lesson: never taught
      gitli / ᎩᏟ in "1 a/1.txt", line 2: never taught
      wado in "1 a/2.txt", line 1: never taught

    Long gaps in practice: 0

    """
  expect_run("scan c --by-word", files, CommandResult { exit_code: 1, stdout })
}

test "a word's line names the first three forms that were used too early" with scenarios {
  files: List<(Str, [u8])> = [
    ("c/word-forms.txt", "ᎨᎦ, gega, hega, ega, anega\nᎣᏏᏲ, osiyo, siyo\n"),
    ("c/1 a/1.txt", "anega siyo\n"),
    ("c/1 a/2.txt", "ᎣᏏᏲ ega\nanega gega\n"),
    ("c/1 a/3.txt", "osiyo\n"),
    ("c/1 a/10.txt", "teach: osiyo\nhega siyo\n"),
    ("c/1 a/11.txt", "teach: ᎨᎦ\nhega\n"),
  ]
  stdout = """
    Checked 5 lessons in 1 unit.

    Used before they're taught: 8
      anega / ega / gega / … in "1 a/1.txt", line 1, and 2 more lessons: not taught until "1 a/11.txt"
      siyo / ᎣᏏᏲ / osiyo in "1 a/1.txt", line 1, and 2 more lessons: not taught until "1 a/10.txt"

    Long gaps in practice: 0

    """
  expect_run("scan c --by-word", files, CommandResult { exit_code: 1, stdout })
}

test "excused uses play no part in a word's line, and are still listed one by one" with scenarios {
  files: List<(Str, [u8])> = [
    ("c/word-forms.txt", "ᏩᏯ, waya\n"),
    ("c/known-words.txt", "Meli\n"),
    ("c/1 a/1.txt", "teach: yona\npreview: waya\nᏩᏯ Meli\n"),
    ("c/1 a/2.txt", "Meli\nwaya\n"),
    ("c/1 a/3.txt", "preview: ᏩᏯ\nwaya\n"),
    ("c/1 a/4.txt", "waya\n"),
    ("c/1 a/5.txt", "teach: ᏩᏯ\n"),
  ]
  stdout = """
    Checked 5 lessons in 1 unit.

    Used before they're taught: 2
      waya in "1 a/2.txt", line 2, and 1 more lesson: not taught until "1 a/5.txt"

    Long gaps in practice: 1
      yona: missing from the last 4 lessons, after "1 a/1.txt"

    Excused: 4
      ᏩᏯ in "1 a/1.txt", line 3: not taught until "1 a/5.txt" (previewed)
      Meli in "1 a/1.txt", line 3: never taught (known)
      Meli in "1 a/2.txt", line 1: never taught (known)
      waya in "1 a/3.txt", line 2: not taught until "1 a/5.txt" (previewed)

    """
  expect_run("scan c --by-word --all --gap 2", files, CommandResult { exit_code: 1, stdout })
}

test "a scan by word passes when every use is excused" with scenarios {
  files: List<(Str, [u8])> = [
    ("c/word-forms.txt", "ᏩᏯ, waya\n"),
    ("c/known-words.txt", "Meli\n"),
    ("c/1 a/1.txt", "teach: ᏩᏯ\nMeli waya\n"),
    ("c/1 a/2.txt", "Meli ᏩᏯ\n"),
  ]
  stdout = """
    Checked 2 lessons in 1 unit.

    Used before they're taught: 0

    Long gaps in practice: 0

    Excused: 2

    """
  expect_run("scan c --by-word", files, CommandResult { stdout })
}

test "words that share a form have a line each, and the form goes where its ending is true"
    with scenarios {
  files: List<(Str, [u8])> = [
    ("c/word-forms.txt", "ᎠᎹ, ama\nᎠᎹ, a:ma\n"),
    ("c/1 a/1.txt", "ama\n"),
    ("c/1 a/2.txt", "ᎠᎹ a:ma\n"),
    ("c/1 a/3.txt", "teach: a:ma\n"),
  ]
  stdout = """
    Checked 3 lessons in 1 unit.

    Used before they're taught: 3
      ama in "1 a/1.txt", line 1: never taught
      ᎠᎹ / a:ma in "1 a/2.txt", line 1: not taught until "1 a/3.txt"

    Long gaps in practice: 0

    """
  expect_run("scan c --by-word", files, CommandResult { exit_code: 1, stdout })
}

test "a word's line promises no lesson that doesn't teach one of its forms" with scenarios {
  files: List<(Str, [u8])> = [
    ("c/word-forms.txt", "ᎠᎹ, ama\nᎠᎹ, a:ma\n"),
    ("c/1 a/1.txt", "ᎠᎹ\n"),
    ("c/1 a/2.txt", "ama\n"),
    ("c/1 a/3.txt", "teach: a:ma\n"),
    ("c/1 a/4.txt", "ama\n"),
  ]
  stdout = """
    Checked 4 lessons in 1 unit.

    Used before they're taught: 3
      ᎠᎹ in "1 a/1.txt", line 1: not taught until "1 a/3.txt"
      ama in "1 a/2.txt", line 1, and 1 more lesson: never taught

    Long gaps in practice: 0

    """
  expect_run("scan c --by-word", files, CommandResult { exit_code: 1, stdout })
}

test "a form passes over a linked line that has another ending" with scenarios {
  files: List<(Str, [u8])> = [
    ("c/word-forms.txt", "ᎠᎹ, ama\nᎠᎹ, a:ma\n"),
    ("c/1 a/1.txt", "ama\n"),
    ("c/1 a/2.txt", "a:ma\n"),
    ("c/1 a/3.txt", "ᎠᎹ\n"),
    ("c/1 a/4.txt", "teach: a:ma\n"),
    ("c/1 a/5.txt", "teach: ama\n"),
  ]
  stdout = """
    Checked 5 lessons in 1 unit.

    Used before they're taught: 3
      ama in "1 a/1.txt", line 1: not taught until "1 a/5.txt"
      a:ma / ᎠᎹ in "1 a/2.txt", line 1, and 1 more lesson: not taught until "1 a/4.txt"

    Long gaps in practice: 0

    """
  expect_run("scan c --by-word", files, CommandResult { exit_code: 1, stdout })
}

test "of two linked lines that have its ending, a form joins the first" with scenarios {
  files: List<(Str, [u8])> = [
    ("c/word-forms.txt", "ᎠᎹ, ama\nᎠᎹ, a:ma\n"),
    ("c/1 a/1.txt", "ama\n"),
    ("c/1 a/2.txt", "a:ma\n"),
    ("c/1 a/3.txt", "ᎠᎹ\n"),
    ("c/1 a/4.txt", "teach: ᎠᎹ\n"),
  ]
  stdout = """
    Checked 4 lessons in 1 unit.

    Used before they're taught: 3
      ama / ᎠᎹ in "1 a/1.txt", line 1, and 1 more lesson: not taught until "1 a/4.txt"
      a:ma in "1 a/2.txt", line 1: not taught until "1 a/4.txt"

    Long gaps in practice: 0

    """
  expect_run("scan c --by-word", files, CommandResult { exit_code: 1, stdout })
}

test "the short report gathers each cause's own uses, and findings.txt gathers none"
    with scenarios {
  with_curriculum(() => {
    write_file("c/2 Stories/2 day.txt", "ᎠᎹ\nᏩᏯ ᎠᏂᏩᏯ")
    running = start_command("{watch_command} --by-word --gap 1")
    wait(1m)
    io.rename("c/1 Animals/1 wolf.txt", "c/2 Stories/9 wolf.txt")
    wait(1m)
    write_file("c/2 Stories/3 noon.txt", "ᏩᏯ ᎠᎹ ᎠᏂᏩᏯ")
    wait(1m)
    report = """
      2027-03-01 09:02. Checked 5 lessons in 2 units.

      Used before they're taught: 7 (3 new)
        New, because "2 Stories/3 noon.txt" was added:
          ᏩᏯ / ᎠᏂᏩᏯ in "2 Stories/3 noon.txt", line 1: not taught until "2 Stories/9 wolf.txt"
          ᎠᎹ in "2 Stories/3 noon.txt", line 1: never taught
        Since 2027-03-01 09:01, because "1 Animals/1 wolf.txt" was moved to "2 Stories/9 wolf.txt":
          ᎠᏂᏩᏯ / ᏩᏯ in "2 Stories/1 night.txt", line 2, and 1 more lesson: not taught until "2 Stories/9 wolf.txt"
        There already, with no known cause:
          ᎠᎹ in "2 Stories/2 day.txt", line 1: never taught

      Long gaps in practice: 1
        Since 2027-03-01 09:01, because "1 Animals/1 wolf.txt" was moved to "2 Stories/9 wolf.txt":
          ᎩᏟ: missing from the last 3 lessons, after "2 Stories/1 night.txt"

      """
    expect saved("report.txt") == report and running.stdout().ends_with("{report}\n")
    expect without_causes(saved("findings.txt")) == run_command("scan c --gap 1").stdout
  })
}

test "the short report keeps forms with different endings apart" with scenarios {
  with_curriculum(() => {
    write_file("c/word-forms.txt", "ᏩᏯ, ᎠᏂᏩᏯ\nᎠᎹ, ama\nᎠᎹ, a:ma")
    write_file("c/3/2.txt", "teach: a:ma")
    _ = start_command("{watch_command} --by-word")
    wait(1m)
    write_file("c/3/1.txt", "ᎠᎹ ama a:ma")
    wait(1m)
    expect saved("report.txt").contains("""
        New, because "3/1.txt" was added:
          ᎠᎹ / a:ma in "3/1.txt", line 1: not taught until "3/2.txt"
          ama in "3/1.txt", line 1: never taught

      Long gaps
      """)
  })
}

test "a cause shows four words at most, and counts the uses that are on none of their lines"
    with scenarios {
  with_curriculum(() => {
    write_file("c/word-forms.txt", "ᏩᏯ, ᎠᏂᏩᏯ\na, A")
    _ = start_command("{watch_command} --by-word")
    wait(1m)
    (more_words, rest) = each(("", ""), ("e f", "    … and 6 more, in findings.txt\n"))
    for at in 1..=3 { write_file("c/3/{at}.txt", "a b c d {more_words} A") }
    wait(1m)
    expect saved("report.txt").contains("""
        New, because the lessons in "3" were added:
          a / A in "3/1.txt", line 1, and 2 more lessons: never taught
          b in "3/1.txt", line 1, and 2 more lessons: never taught
          c in "3/1.txt", line 1, and 2 more lessons: never taught
          d in "3/1.txt", line 1, and 2 more lessons: never taught
      {rest}
      Long gaps
      """)
  })
}

test "the causes that a report by word leaves out are counted in uses" with scenarios {
  with_curriculum(() => {
    _ = start_command("{watch_command} --by-word")
    wait(1m)
    io.remove("c/1 Animals/1 wolf.txt")
    wait(1m)
    for at in 2..=7 { write_file("c/2 Stories/{at}.txt", "ᏩᏯ ᎠᏂᏩᏯ") }
    wait(1m)
    report = saved("report.txt")
    expect report.contains("taught: 13 (12 new)") and report.count("    ᏩᏯ / ᎠᏂᏩᏯ in ") == 4
    expect report.count("…") == 1 and report.contains("\n  … and 5 more")
  })
}

test "--by-word changes no finding and no cause, even when it comes and goes with restarts" (
  seed: u64,
) with scenarios {
  with_curriculum(() => {
    var rng = random.new(seed)
    for option in [" --by-word", "", " --by-word"] {
      running = start_command("{watch_command} --gap 1{option}")
      twin = start_command("watch c --reports expected --gap 1")
      wait(1m)
      for _ in 0..6 { change_something("c", edit rng) }
      wait(1m)
      for name in ["findings.txt", "words.txt", ".words-memory"] {
        expect read_file_bytes("r/{name}") == read_file_bytes("expected/{name}")
      }

      expect without_uses(saved("report.txt")) == without_uses(io.read_text("expected/report.txt"))
      stop(running)
      stop(twin)
    }
  })
}
