// The watcher's reports, its folder for them, and its waiting for a reshuffle to finish.
import io
import tasks
import server/scenarios { run_command, set_disk_fault, start_command, wait, write_file }
import ../main { meddle, saved, watch_command, with_curriculum, without_causes }

test "the watcher says where each word is taught, practiced and reviewed" with scenarios {
  with_curriculum(() => {
    _ = start_command(watch_command)
    wait(15s)
    write_file("c/2 Stories/2 day.txt", "review: ᏩᏯ\nᎠᏂᏩᏯ ᎠᎹ")
    io.rename("c/1 Animals/2 dog.txt", "c/2 Stories/3 dog.txt")
    wait(15s)
    expect saved("words.txt") == """
      Checked 4 lessons in 2 units.

      ᏩᏯ / ᎠᏂᏩᏯ
        taught: "1 Animals/1 wolf.txt"
        practiced: "2 Stories/1 night.txt", "2 Stories/2 day.txt"
        reviewed: "2 Stories/2 day.txt"

      ᎩᏟ
        taught: "2 Stories/3 dog.txt"
        practiced: "2 Stories/1 night.txt"
        reviewed: nowhere

      ᎠᎹ
        taught: nowhere
        practiced: "2 Stories/2 day.txt"
        reviewed: nowhere

      """
    expect without_causes(saved("findings.txt")) == run_command("scan c").stdout
  })
}

test "the report stays short, and counts what it leaves out" with scenarios {
  with_curriculum(() => {
    _ = start_command(watch_command)
    wait(1m)
    for at in 0..9 { write_file("c/2 Stories/5-{at}.txt", "a b c d e f") }
    wait(1m)
    report = saved("report.txt")
    expect report.contains("taught: 54 (54 new)") and report.count("never taught") == 16
    expect report.count("    … and 2 more") == 4 and report.contains("\n  … and 30 more")
    expect saved("findings.txt").count("never taught") == 54
  })
}

test "the watcher refuses to write among the lessons, or beside another watcher" with scenarios {
  with_curriculum(() => {
    inside = run_command("watch c --reports c/r")
    expect inside.exit_code == 2 and inside.stderr.contains("outside the curriculum")
    expect run_command("watch x --reports r").exit_code == 2
    expect not io.exists("c/r") and not io.exists("r")

    first = start_command(watch_command)
    wait(1s)
    second = run_command(watch_command)
    expect second.exit_code == 2 and second.stderr.contains("another watcher")
    expect first.exit_code() is none
  })
}

test "a reports folder that was deleted is still only one watcher's" with scenarios {
  with_curriculum(() => {
    first = start_command(watch_command)
    wait(15s)
    io.remove_tree("r")
    write_file("c/2 Stories/2 day.txt", "ᎠᎹ")
    wait(15s)
    second = start_command(watch_command)
    wait(1s)
    expect second.exit_code() == 2 and second.stderr().contains("another watcher")
    expect first.exit_code() is none and saved("report.txt").contains("(1 new)")
  })
}

test "a watcher whose deleted folder has been taken by another leaves it alone" with scenarios {
  with_curriculum(() => {
    write_file("other/1/a.txt", "")
    first = start_command(watch_command)
    wait(15s)
    io.remove_tree("r")
    second = start_command("watch other --reports r")
    wait(15s)
    write_file("c/2 Stories/2 day.txt", "ᎠᎹ")
    expect first.wait_for_exit(15s) == 2 and first.stderr().contains("another watcher")
    expect second.exit_code() is none and saved("report.txt").contains("Checked 1 lesson in")
  })
}

test "the watcher outlasts a full disk, and stops when the curriculum has gone" with scenarios {
  with_curriculum(() => {
    running = start_command(watch_command)
    wait(15s)
    write_file("c/2 Stories/2 day.txt", "ᎠᎹ")
    set_disk_fault(:full)
    wait(1m)
    expect running.stderr().contains("out of date") and not saved("findings.txt").contains("ᎠᎹ")
    set_disk_fault(:ok)
    wait(1m)
    expect saved("findings.txt").contains("ᎠᎹ")

    io.rename("c", "elsewhere")
    expect running.wait_for_exit(1m) == 2 and running.stderr().contains("no such file or folder")
  })
}

test "a reshuffle that ends well is never reported as wrong" with scenarios {
  with_curriculum(() => {
    running = start_command(watch_command)
    wait(1m)
    io.rename("c/1 Animals", "c/3 Animals")
    wait(9s)
    io.rename("c/2 Stories", "c/4 Stories")
    wait(1m)
    expect running.stdout().count("Used before they're taught: 0\n") == 2
    expect running.stdout().count("Checked") == 2
  })
}

test "after several writers at once, the settled findings are a fresh scan's" (seeds: [u64; 3])
    with scenarios {
  with_curriculum(() => {
    options = if seeds[0] % 2 == 0 { "--gap 1" } else { "--gap 1 --learned 2" }
    running = start_command("{watch_command} {options}")
    _ = tasks.map(seeds, seed => meddle(seed))
    wait(11s)
    expect without_causes(saved("findings.txt")) == run_command("scan c --all {options}").stdout
    expect running.exit_code() is none
  })
}
