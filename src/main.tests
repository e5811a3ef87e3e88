// These tests run the real main on a simulated machine.
import server/scenarios { CommandResult, run_command, write_file }

// Runs a test on a machine with a curriculum in c, which has no findings.
fn with_curriculum(scene: fn()) {
  files: List<(Str, [u8])> = [
    ("c/word-forms.txt", "ᏩᏯ, ᎠᏂᏩᏯ  # wolf\n"),
    ("c/1 Animals/1 wolf.txt", "teach: ᏩᏯ\n"),
    ("c/1 Animals/2 dog.txt", "teach: ᎩᏟ\n"),
    ("c/2 Stories/1 night.txt", "# At night\nᎠᏂᏩᏯ. ᎩᏟ!\n"),
  ]
  scenarios.run(main, autostart: false, files: files, scene)
}

test "a scan of a sound curriculum finds nothing" with scenarios {
  with_curriculum(() => {
    stdout = """
      Checked 3 lessons in 2 units.

      Used before they're taught: 0

      Long gaps in practice: 0

      """
    expect run_command("scan c") == CommandResult { stdout }
  })
}

test "a scan prints every finding and problem" with scenarios {
  with_curriculum(() => {
    write_file("c/word-forms.txt", "ᏩᏯ, ᎠᏂᏩᏯ, waya, aniwaya\nᎩᏟ gitli")
    write_file("c/01 First/a\nb.txt", "teach: ᎣᏏᏲ\nᎠᏂᏩᏯ Osiyo")
    write_file("c/Drafts/1.txt", "")
    stdout = """
      Checked 4 lessons in 3 units.

      Problems: 2
        word-forms.txt, line 2: "ᎩᏟ gitli" isn't one word form, so it isn't linked
        "1 Animals" and "01 First" have the same number, and are taken in that order

      Used before they're taught: 1
        Osiyo in "01 First/a\u{fffd}b.txt", line 2: never taught

      Long gaps in practice: 3
        ᏩᏯ / ᎠᏂᏩᏯ / waya / …: missing from 1 lesson between "1 Animals/1 wolf.txt" and "01 First/a\u{fffd}b.txt"
        ᎩᏟ: missing from 1 lesson between "1 Animals/2 dog.txt" and "2 Stories/1 night.txt"
        ᎣᏏᏲ: missing from the last 1 lesson, after "01 First/a\u{fffd}b.txt"

      Not checked: 1
        "Drafts"

      """
    expect run_command("scan c --gap 0") == CommandResult { exit_code: 1, stdout }
  })
}

test "a scan that couldn't read everything ends with 2" with scenarios {
  with_curriculum(() => {
    write_file("c/1 Animals/3 cat.txt", [0xff])
    scanned = run_command("scan c")
    expect scanned.exit_code == 2 and scanned.stdout.contains("3 cat.txt\" can't be read")
    expect run_command("scan x")
      == CommandResult { exit_code: 2, stderr: "words: \"x\": no such file or folder\n" }
    expect run_command("scan c --gap -1").exit_code == 2
  })
}
