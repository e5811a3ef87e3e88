// What a scan takes for a word, and for the end of a line.
import server/scenarios { CommandResult, run_command, write_file }
import ../main { expect_run, with_curriculum }

test "a capital or a curly apostrophe makes another form, whatever ends its line" with scenarios {
  files: List<(Str, [u8])> = [
    ("c/word-forms.txt", "ᏩᏯ, waya\n"),
    ("c/1 a/1.txt", "\u{feff}Teach: osiyo, a'da # wado\r\nOsiyo osiyo\ra’da a'da\u{2028}wado\n"),
  ]
  stdout = """
    Checked 1 lesson in 1 unit.

    Used before they're taught: 3
      Osiyo in "1 a/1.txt", line 2: never taught
      a’da in "1 a/1.txt", line 3: never taught
      wado in "1 a/1.txt", line 4: never taught

    Long gaps in practice: 0

    """
  expect_run("scan c", files, CommandResult { exit_code: 1, stdout })
}

test "a line break pasted from a word processor ends a label, a note and a line of the list"
    with scenarios {
  with_curriculum(() => {
    write_file("c/word-forms.txt", "ᏩᏯ, waya\u{2028}ᎠᏂᏩᏯ, aniwaya")
    write_file("c/2 Stories/1 night.txt", "teach: ᎠᎹ\u{2028}aniwaya # wolves\u{b}ᎣᏏᏲ")
    expect run_command("scan c").stdout.contains("""
      Used before they're taught: 2
        aniwaya in "2 Stories/1 night.txt", line 2: never taught
        ᎣᏏᏲ in "2 Stories/1 night.txt", line 3: never taught
      """)
  })
}

test "a word with two signs in a row is taught and reported whole" with scenarios {
  files: List<(Str, [u8])> = [
    ("c/word-forms.txt", "# none yet\n"),
    ("c/1 a/1.txt", "teach: ji:?a\n"),
    ("c/1 a/2.txt", "ji:?a ji a\nge:?i.\n"),
  ]
  stdout = """
    Checked 2 lessons in 1 unit.

    Used before they're taught: 3
      ji in "1 a/2.txt", line 1: never taught
      a in "1 a/2.txt", line 1: never taught
      ge:?i in "1 a/2.txt", line 2: never taught

    Long gaps in practice: 0

    """
  expect_run("scan c", files, CommandResult { exit_code: 1, stdout })
}

test "the list links words with several signs in a row, each as it's spelled" with scenarios {
  files: List<(Str, [u8])> = [
    ("c/word-forms.txt", "ᎨᎢ, ge:?i, ge:-?i\n"),
    ("c/1 a/1.txt", "teach: ᎨᎢ\n"),
    ("c/1 a/2.txt", "ge:?i. ge:-?i? ge·?i\n"),
  ]
  stdout = """
    Checked 2 lessons in 1 unit.

    Used before they're taught: 1
      ge·?i in "1 a/2.txt", line 1: never taught

    Long gaps in practice: 0

    """
  expect_run("scan c", files, CommandResult { exit_code: 1, stdout })
}

test "the halves of a word with two signs in a row aren't practice of it" with scenarios {
  files: List<(Str, [u8])> = [
    ("c/word-forms.txt", "# none yet\n"),
    ("c/1 a/1.txt", "teach: a:-ma\n"),
    ("c/1 a/2.txt", "teach: a, ma\n"),
    ("c/1 a/3.txt", "a ma\n"),
  ]
  stdout = """
    Checked 3 lessons in 1 unit.

    Used before they're taught: 0

    Long gaps in practice: 1
      a:-ma: missing from the last 2 lessons, after "1 a/1.txt"

    """
  expect_run("scan c --gap 1", files, CommandResult { exit_code: 1, stdout })
}

test "a dash separates words, and signs at a word's edges are punctuation" with scenarios {
  files: List<(Str, [u8])> = [
    ("c/word-forms.txt", "ama, ama--osiyo\n"),
    (
      "c/1 a/1.txt",
      "teach: ama, osiyo\nama--osiyo ama?--osiyo ama-:-osiyo\nama: osiyo?? ama:? -?osiyo\n",
    ),
  ]
  stdout = """
    Checked 1 lesson in 1 unit.

    Problems: 1
      word-forms.txt, line 1: "ama--osiyo" isn't one word form, so it isn't linked

    Used before they're taught: 0

    Long gaps in practice: 0

    """
  expect_run("scan c", files, CommandResult { stdout })
}

test "a taught word directly after an emoji is still taught" with scenarios {
  files: List<(Str, [u8])> = [
    ("c/word-forms.txt", "ᏩᏯ, waya\n"),
    ("c/1 a/1.txt", "teach: osiyo waya\n"),
    ("c/1 a/2.txt", "⭐\u{fe0f}waya ❤\u{fe0f}osiyo 👍\u{1f3fd}osiyo\n"),
  ]
  stdout = """
    Checked 2 lessons in 1 unit.

    Used before they're taught: 0

    Long gaps in practice: 0

    """
  expect_run("scan c", files, CommandResult { stdout })
}

test "words are taught, known and practiced directly after an emoji" with scenarios {
  files: List<(Str, [u8])> = [
    ("c/word-forms.txt", "ᏩᏯ, waya\n"),
    ("c/known-words.txt", "❤\u{fe0f}Meli\n"),
    ("c/1 a/1.txt", "teach: ⭐\u{fe0f}ᏩᏯ\n"),
    ("c/1 a/2.txt", "1\u{fe0f}\u{20e3}waya ☀\u{fe0e}Meli\n"),
    ("c/1 a/3.txt", "👋\u{1f3fb}ᏩᏯ 👋\u{1f3ff}waya\n"),
  ]
  stdout = """
    Checked 3 lessons in 1 unit.

    Used before they're taught: 0

    Long gaps in practice: 0

    Excused: 1

    """
  expect_run("scan c --gap 0", files, CommandResult { stdout })
}

test "a premature word is reported without the emoji before it, and with its accent"
    with scenarios {
  files: List<(Str, [u8])> = [
    ("c/word-forms.txt", "ᏩᏯ, waya\n"),
    ("c/1 a/1.txt", "teach: ama\n"),
    ("c/1 a/2.txt", "❤\u{fe0f}ama\n⭐\u{fe0f}gitli\n👍\u{1f3fd}ama\u{301}\n"),
    ("c/1 a/3.txt", "teach: gitli\n"),
  ]
  stdout = """
    Checked 3 lessons in 1 unit.

    Used before they're taught: 2
      gitli in "1 a/2.txt", line 2: not taught until "1 a/3.txt"
      ama\u{301} in "1 a/2.txt", line 3: never taught

    Long gaps in practice: 0

    """
  expect_run("scan c", files, CommandResult { exit_code: 1, stdout })
}
