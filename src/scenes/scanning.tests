// A plain scan: which files it reads, in what order, and what it prints and ends with.
import io
import server/scenarios { CommandResult, run_command, write_file }
import ../main { expect_run, saved, with_curriculum, with_files }

test "a scan of a sound curriculum finds nothing" with scenarios {
  with_curriculum(() => {
    stdout = """
      Checked 3 lessons in 2 units.

      Used before they're taught: 0

      Long gaps in practice: 0

      """
    expect run_command("scan c") == CommandResult { stdout }
  })
}

test "a scan prints every finding and problem" with scenarios {
  with_curriculum(() => {
    write_file("c/word-forms.txt", "ᏩᏯ, ᎠᏂᏩᏯ, waya, aniwaya\nᎩᏟ gitli")
    write_file("c/01 First/a\nb.txt", "teach: ᎣᏏᏲ\nᎠᏂᏩᏯ Osiyo")
    write_file("c/Drafts/1.txt", "")
    stdout = """
      Checked 4 lessons in 3 units.

      Problems: 2
        word-forms.txt, line 2: "ᎩᏟ gitli" isn't one word form, so it isn't linked
        "1 Animals" and "01 First" have the same number, and are taken in that order

      Used before they're taught: 1
        Osiyo in "01 First/a\u{fffd}b.txt", line 2: never taught

      Long gaps in practice: 3
        ᏩᏯ / ᎠᏂᏩᏯ / waya / …: missing from 1 lesson between "1 Animals/1 wolf.txt" and "01 First/a\u{fffd}b.txt"
        ᎩᏟ: missing from 1 lesson between "1 Animals/2 dog.txt" and "2 Stories/1 night.txt"
        ᎣᏏᏲ: missing from the last 1 lesson, after "01 First/a\u{fffd}b.txt"

      Not checked: 1
        "Drafts"

      """
    expect run_command("scan c --gap 0") == CommandResult { exit_code: 1, stdout }
  })
}

test "without options or a list, a long gap is over ten lessons and no forms are linked"
    with scenarios {
  with_curriculum(() => {
    for at in 0..10 { write_file("c/3/{at}.txt", "") }
    expect run_command("scan c").exit_code == 0
    write_file("c/3/10.txt", "")
    expect run_command("scan c").stdout.contains("Long gaps in practice: 2\n")

    io.remove("c/word-forms.txt")
    stdout = run_command("scan c").stdout
    expect stdout.contains("No forms are linked, without word-forms.txt")
    expect stdout.contains(`ᎠᏂᏩᏯ in "2 Stories/1 night.txt", line 2: never taught`)
  })
}

test "a word is reported after eleven lessons without it, and not after ten" with scenarios {
  files: List<(Str, [u8])> = [
    ("c/word-forms.txt", "ᏩᏯ, waya\n"),
    ("c/1 a/1.txt", "teach: ama, ᏩᏯ\n"),
    ("c/1 a/2.txt", "waya\n"),
    ("c/1 a/3.txt", ""),
    ("c/1 a/4.txt", ""),
    ("c/1 a/5.txt", ""),
    ("c/1 a/6.txt", ""),
    ("c/1 a/7.txt", ""),
    ("c/1 a/8.txt", ""),
    ("c/1 a/9.txt", ""),
    ("c/1 a/10.txt", ""),
    ("c/1 a/11.txt", ""),
    ("c/1 a/12.txt", ""),
  ]
  stdout = """
    Checked 12 lessons in 1 unit.

    Used before they're taught: 0

    Long gaps in practice: 1
      ama: missing from the last 11 lessons, after "1 a/1.txt"

    """
  expect_run("scan c", files, CommandResult { exit_code: 1, stdout })
}

test "units and lessons go by their numbers, however those are written" with scenarios {
  files: List<(Str, [u8])> = [
    ("c/word-forms.txt", "ᏩᏯ, waya\n"),
    ("c/Unit 2/10 story.txt", "ama waya\n"),
    ("c/Unit 2/9 water.txt", "teach: ama\n"),
    ("c/3. Birds/1.txt", "uguku\n"),
    ("c/3.1 Owls/1.txt", "teach: uguku\ntlameha\n"),
    ("c/3b Bats/1.txt", "teach: tlameha\nuguku\n"),
    ("c/10 Wolves/1.txt", "teach: ᏩᏯ\n"),
  ]
  stdout = """
    Checked 6 lessons in 5 units.

    Used before they're taught: 3
      waya in "Unit 2/10 story.txt", line 1: not taught until "10 Wolves/1.txt"
      uguku in "3. Birds/1.txt", line 1: not taught until "3.1 Owls/1.txt"
      tlameha in "3.1 Owls/1.txt", line 2: not taught until "3b Bats/1.txt"

    Long gaps in practice: 0

    """
  expect_run("scan c", files, CommandResult { exit_code: 1, stdout })
}

test "punctuation after a number changes neither its place nor which number it is" with scenarios {
  with_curriculum(() => {
    write_file("c/Unit 3: Birds/1. owl.txt", "teach: ᎤᎫᎫ")
    write_file("c/Unit 3: Birds/1.5 owls.txt", "ᎤᎫᎫ")
    write_file("c/Unit 3.1: Owls/1.txt", "ᎤᎫᎫ")
    expect run_command("scan c").exit_code == 0

    write_file("c/2. Songs/1.txt", "")
    expect run_command("scan c").stdout.contains(`"2 Stories" and "2. Songs" have the same number`)
  })
}

test "drafts and backups are ignored, and other folders are listed as not checked" with scenarios {
  files: List<(Str, [u8])> = [
    ("c/2 Animals/1.txt", "teach: ᏩᏯ\n"),
    ("c/2 Stories/1.txt", "ᏩᏯ\n"),
    ("c/2 Stories/.draft.txt", "yona\n"),
    ("c/2 Stories/~lock.txt", "yona\n"),
    ("c/2 Stories/1.txt~", "yona\n"),
    ("c/2 Stories/#1.txt#", "yona\n"),
    ("c/2 Stories/old/1.txt", "yona\n"),
    ("c/Drafts/1.txt", "yona\n"),
  ]
  stdout = """
    Checked 2 lessons in 2 units.

    Problems: 2
      No forms are linked, without word-forms.txt
      "2 Animals" and "2 Stories" have the same number, and are taken in that order

    Used before they're taught: 0

    Long gaps in practice: 0

    Not checked: 2
      "2 Stories/old"
      "Drafts"

    """
  expect_run("scan c", files, CommandResult { stdout })
}

test "a scan that couldn't read everything ends with 2" with scenarios {
  with_curriculum(() => {
    write_file("c/1 Animals/3 cat.txt", [0xff])
    scanned = run_command("scan c")
    expect scanned.exit_code == 2 and scanned.stdout.contains("3 cat.txt\" can't be read")
    expect run_command("scan x")
      == CommandResult { exit_code: 2, stderr: "words: \"x\": no such file or folder\n" }
    expect run_command("scan c --gap -1").exit_code == 2
  })
}

test "a lesson that can't be read counts as an empty one" with scenarios {
  files: List<(Str, [u8])> = [
    ("c/word-forms.txt", "ᏩᏯ, waya\n"),
    ("c/1 a/1.txt", "teach: ama\n"),
    ("c/1 a/2.txt", "teach: waya\nama\n\0"),
    ("c/1 a/3.txt", "ama waya\n"),
  ]
  stdout = """
    Checked 3 lessons in 1 unit.

    Problems: 1
      "1 a/2.txt" can't be read: it isn't saved as UTF-8 text

    Used before they're taught: 1
      waya in "1 a/3.txt", line 1: never taught

    Long gaps in practice: 1
      ama: missing from 1 lesson between "1 a/1.txt" and "1 a/3.txt"

    """
  expect_run("scan c --gap 0", files, CommandResult { exit_code: 2, stdout })
}

test "a command that can't begin prints only why, and ends with 2" with scenarios {
  files: List<(Str, [u8])> = [("c/word-forms.txt", "ᏩᏯ, waya\n"), ("c/1 a/1.txt", "teach: waya\n")]
  with_files(files, () => {
    for (command, reason) in [
      ("watch c --reports c/r", "outside"),
      ("scan nowhere", "nowhere"),
      ("scan c --learned 0", "learned"),
    ] {
      refused = run_command(command)
      expect refused.exit_code == 2 and refused.stdout == "" and refused.stderr.contains(reason)
    }
  })
}
