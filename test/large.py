#!/usr/bin/env python3
"""Watches a curriculum far larger than a school's: 3,000 lessons with 900,000 words, and a list of
100,000 forms. It runs in an empty folder, and prints how long each step takes."""
import glob
import os
import random
import re
import signal
import subprocess
import time

PROGRAM = os.environ["PROGRAM"]
UNITS, LESSONS, WORDS, FORMS = 150, 20, 5000, 20
rng = random.Random(1)


def form(word, variant):
    number = word * FORMS + variant
    return "".join(chr(0x13A0 + number // 85**place % 85) for place in range(4))


def read(path):
    try:
        with open(path, encoding="utf-8") as file:
            return file.read()
    except FileNotFoundError:
        return ""


def write(path, text):
    os.makedirs(os.path.dirname(path), exist_ok=True)
    with open(path, "w", encoding="utf-8") as file:
        file.write(text)


def move_contents(source, target):
    for name in os.listdir(source):
        os.rename(f"{source}/{name}", f"{target}/{name}")


def step(name, expected):
    began = time.monotonic()
    while expected not in read("r/report.txt"):
        assert watcher.poll() is None and time.monotonic() - began < 120, read("r/report.txt")
        time.sleep(0.05)
    print(f"{name}: {time.monotonic() - began:.1f} s", flush=True)
    scan = [PROGRAM, "scan", "c", "--all"]
    scanned = subprocess.run(scan + options, capture_output=True, encoding="utf-8").stdout
    kept = [line for line in read("r/findings.txt").split("\n") if not line.startswith("    since ")]
    assert "\n".join(kept) == scanned
    assert len(read("r/report.txt").splitlines()) < 80


def scan_by_word(name, word_of):
    """Checks that each word of the plain scan has one line, where `word_of` tells a form's word."""
    began = time.monotonic()
    scan = [PROGRAM, "scan", "c", "--by-word"]
    gathered = subprocess.run(scan, capture_output=True, encoding="utf-8").stdout
    print(f"{name}: {time.monotonic() - began:.1f} s", flush=True)
    lessons = {}
    for used, lesson in re.findall(r'^  (\S+) in (".*?")', read("r/findings.txt"), re.M):
        lessons.setdefault(word_of(used), set()).add(lesson)
    lines = re.findall(r'^  (\S+) .*, line \d+(?:, and ([\d,]+) more lessons?)?:', gathered, re.M)
    counted = [(word_of(first), 1 + int(more.replace(",", "") or 0)) for first, more in lines]
    assert counted and counted == [(word, len(places)) for word, places in lessons.items()]


write("c/word-forms.txt", "\n".join(", ".join(form(w, v) for v in range(FORMS)) for w in range(WORDS)))
for at in range(UNITS * LESSONS):
    taught = range(at * WORDS // (UNITS * LESSONS), (at + 1) * WORDS // (UNITS * LESSONS))
    # Early words are the common ones.
    story = (form(int(taught.stop * rng.random() ** 6), rng.randrange(FORMS)) for _ in range(300))
    text = f"teach: {', '.join(form(word, 0) for word in taught)}\n{' '.join(story)}\n"
    write(f"c/{at // LESSONS + 1}/{at % LESSONS + 1}.txt", text)

command = [PROGRAM, "watch", "c", "--reports", "r", "--settle", "500ms"]
options = []
watcher = subprocess.Popen(command + ["--by-word"], stdout=subprocess.DEVNULL)
try:
    step("first report", "taught: 0\n")
    os.rename("c/1", "c/999")
    step("the first unit moved to the end", 'New, because the lessons in "1" were moved to "999"')
    words = {form(w, v): w for w in range(WORDS) for v in range(FORMS)}
    scan_by_word("a scan by word", words.get)
    findings = read("r/findings.txt")
    os.mkdir("away")
    move_contents("c", "away")
    step("everything taken out", "No lessons were found")
    move_contents("away", "c")
    step("everything put back", 'New, because the lessons in "1" were moved to "999"')
    assert read("r/findings.txt") == findings
    causes = re.findall("^    since .*", findings, re.M)
    watcher.send_signal(signal.SIGSTOP)  # so that it's one reshuffle, however slow the disk is
    for path in glob.glob("c/*/*.txt"):
        write(path.replace(".txt", " story.txt"), read(path) + "# retitled\n")
        os.remove(path)
    watcher.send_signal(signal.SIGCONT)
    step("every lesson retitled, with a new note", ' story.txt", line')
    assert re.findall("^    since .*", read("r/findings.txt"), re.M) == causes
    os.rename("c/word-forms.txt", "list")
    step("the list removed", 'New, because "word-forms.txt" was taken out')
    scan_by_word("a scan by word, without the list", lambda used: used)
    write("c/known-words.txt", read("list"))
    step("every form known", "taught: 0\n")

    watcher.kill()
    watcher.wait()
    os.rename("list", "c/word-forms.txt")
    os.remove("c/known-words.txt")
    for path in glob.glob("c/*/*.txt"):
        write(path, read(path) + read(path).split("\n")[0].replace("teach", "retire"))
    options = ["--learned", "5"]
    watcher = subprocess.Popen(command + options, stdout=subprocess.DEVNULL)
    step("every word retired during a restart", "practice: 0\n")
    for path in glob.glob("c/*/*.txt"):
        write(path, read(path).replace("retire", "preview"))
    step("every rest ended", '.txt" was edited:')
finally:
    watcher.kill()
    watcher.wait()
