// The causes that the watcher gives, and how they outlast restarts and renamings.
import io
import server/scenarios { power_loss, run_command, start_command, wait, write_file }
import ../main {
  example, saved, substitute, uses_after, watch_command, with_curriculum, with_watcher,
  without_causes,
}

test "the report shows what's new first, with the change that caused it" with scenarios {
  with_curriculum(() => {
    write_file("c/2 Stories/2 day.txt", "ᎠᎹ")
    running = start_command("{watch_command} --gap 1")
    wait(1m)
    write_file("c/2 Stories/3 noon.txt", "")
    wait(1m)
    io.rename("c/1 Animals/2 dog.txt", "c/2 Stories/2b dog.txt")
    wait(1m)
    report = """
      2027-03-01 09:02. Checked 5 lessons in 2 units.

      Used before they're taught: 2 (1 new)
        New, because "1 Animals/2 dog.txt" was moved to "2 Stories/2b dog.txt":
          ᎩᏟ in "2 Stories/1 night.txt", line 2: not taught until "2 Stories/2b dog.txt"
        There already, with no known cause:
          ᎠᎹ in "2 Stories/2 day.txt", line 1: never taught

      Long gaps in practice: 1
        Since 2027-03-01 09:01, because "2 Stories/3 noon.txt" was added:
          ᏩᏯ / ᎠᏂᏩᏯ: missing from the last 3 lessons, after "2 Stories/1 night.txt"

      """
    expect saved("report.txt") == report and running.stdout().ends_with("{report}\n")
    expect saved("findings.txt").contains("\n    since 2027-03-01 09:02, because \"1 Animals/2 dog")

    // Saving a lesson unchanged prints nothing.
    write_file("c/2 Stories/2 day.txt", "ᎠᎹ")
    wait(1m)
    expect running.stdout().count("Checked") == 3 and saved("report.txt").contains("(1 new)")
  })
}

test "causes outlast a restart, and changes made meanwhile get theirs" with scenarios {
  with_curriculum(() => {
    _ = start_command(watch_command)
    wait(1m)
    write_file("c/2 Stories/2 day.txt", "ᎠᎹ")
    wait(1m)
    power_loss()
    io.rename("c/1 Animals", "c/3 Animals")
    _ = start_command(watch_command)
    wait(1m)
    report = saved("report.txt")
    expect report.contains(`New, because the lessons in "1 Animals" were moved to "3 Animals":`)
    expect report.contains(`Since 2027-03-01 09:01, because "2 Stories/2 day.txt" was added:`)
  })
}

test "a damaged memory costs only the causes" with scenarios {
  with_curriculum(() => {
    write_file("r/.words-memory", "nonsense")
    write_file("c/2 Stories/2 day.txt", "ᎠᎹ")
    running = start_command(watch_command)
    wait(1m)
    expect running.stderr().contains("is damaged")
    expect saved("findings.txt") == run_command("scan c").stdout
  })
}

test "whatever fails as the reports are saved, the finding and its cause survive" with scenarios {
  with_curriculum(() => {
    running = start_command(watch_command)
    wait(15s)
    io.rename("c/1 Animals", "c/3 Animals")
    simulate(() => wait(15s))
    if running.exit_code() is not none { _ = start_command(watch_command) }
    wait(2m)
    expect without_causes(saved("findings.txt")) == run_command("scan c").stdout
    expect saved("findings.txt").count(`because the lessons in "1 Animals" were moved`) == 2
  })
}

test "a lesson that's copied and then edited is said to have been edited" with scenarios {
  with_watcher(example, running => {
    uses = uses_after(running, () => {
      io.copy_file("c/2 Animals/2 wolf.txt", "c/3 Stories/2 again.txt")
      substitute("c/2 Animals/2 wolf.txt", "teach", "review")
    })

    expect uses == """
      Used before they're taught: 2 (2 new)
        New, because "2 Animals/2 wolf.txt" was edited:
          ᏩᏯ in "2 Animals/2 wolf.txt", line 2: not taught until "3 Stories/2 again.txt"
          ᎠᏂᏩᏯ in "3 Stories/1 night.txt", line 2: not taught until "3 Stories/2 again.txt"
      """
  })
}

test "a story that's retitled and has its note edited keeps its finding's cause" with scenarios {
  with_watcher(example, running => {
    io.rename("c/2 Animals/2 wolf.txt", "c/3 Stories/2 wolf.txt")
    wait(1m)
    uses = uses_after(running, () => {
      io.rename("c/3 Stories/1 night.txt", "c/3 Stories/1 at night.txt")
      substitute("c/3 Stories/1 at night.txt", "meets", "greets")
    })

    expect uses == """
      Used before they're taught: 1
        Since 2027-03-01 09:01, because "2 Animals/2 wolf.txt" was moved to "3 Stories/2 wolf.txt":
          ᎠᏂᏩᏯ in "3 Stories/1 at night.txt", line 2: not taught until "3 Stories/2 wolf.txt"
      """
  })
}

test "renumbering units that have the same song changes no cause" with scenarios {
  files: List<(Str, [u8])> = [
    ("c/word-forms.txt", "# none yet\n"),
    ("c/Unit 1/1 hello.txt", "teach: osiyo waya\n"),
    ("c/Unit 1/9 song.txt", "osiyo waya\n"),
    ("c/Unit 2/1 wolf.txt", "teach: waya\n"),
    ("c/Unit 2/9 song.txt", "osiyo waya\n"),
  ]
  with_watcher(files, running => {
    substitute("c/Unit 1/1 hello.txt", " waya", "")
    wait(1m)
    uses = uses_after(running, () => {
      io.rename("c/Unit 2", "c/Unit 3")
      io.rename("c/Unit 1", "c/Unit 2")
    })

    expect uses == """
      Used before they're taught: 1
        Since 2027-03-01 09:01, because "Unit 1/1 hello.txt" was edited:
          waya in "Unit 2/9 song.txt", line 1: not taught until "Unit 3/1 wolf.txt"
      """
  })
}
