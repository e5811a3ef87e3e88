# Reviews
Bugs 1, 4 and 5 below have been mended since, and so has the untrue `--by-word` ending. So has 3, apart
from its last case, where edited lessons take each other's paths. That one and 6 are among the
guesses that README.md lists under "Telling lessons apart". Bugs 2, 7 and 8 are open.

## 2027-01-09, of 3d77907
I found four bugs. The first three give a wrong cause for a finding that's itself right, and the
fourth gives a false finding. I changed no code.

### What I tried
- Scans of odd files and names: pipes, sockets, links, names that aren't UTF-8, byte-order marks,
  emoji, a curriculum inside another, and the edges of each option.
- The watcher, with a curriculum that's linked to, replaced or emptied, a half-written lesson, a hard
  link, a cut `.words-memory`, a second watcher, and links from the reports into the curriculum.
- 19,200 random reshuffles through the built watcher, with restarts and every excuse. It never
  panicked, always gave a cause, and always agreed with a fresh scan. In the half that had one change
  each and no two lessons alike, it never blamed another change.
- Five large reshuffles of 3,000 lessons, with and without `--learned`. Each took under 5 seconds.
- I didn't try a full or shared disk, or files that the user has no permission to read.

### Bugs
For the first three, start `words watch c --reports r`, wait for its report, and then make the
changes in one reshuffle.

**1. If two lessons have the same text, renumbering can make an old finding new and replace its cause.**

    Unit 1/1 hello.txt    teach: osiyo waya
    Unit 1/9 song.txt     osiyo waya
    Unit 2/1 wolf.txt     teach: waya
    Unit 2/9 song.txt     osiyo waya

Take `waya` out of `1 hello.txt`, and wait for the report, which rightly blames that edit. Then make
room for a new first unit: `mv "Unit 2" "Unit 3"; mv "Unit 1" "Unit 2"`.
- Right: nothing is new, and the edit is still the cause. No lesson's text or place in the order has
  changed. NOTES.md says "A finding keeps the cause that it first had until it's mended", and "A
  lesson that was only renumbered isn't blamed". See also its rule 7.
- It said: `New, because "Unit 2/1 wolf.txt" was moved to "Unit 3/1 wolf.txt"`. The true cause is lost
  for good. Numbering the units back gave `New, because "Unit 3/9 song.txt" was moved to
  "Unit 1/9 song.txt"`, which nobody did.
- It also happens within a unit, when `1.txt` to `4.txt` become `3.txt` to `6.txt`, and the second and
  fourth have the same text.

**2. If a lesson is dragged to a unit that's also renamed, the story that it passed is blamed.**

In a copy of example/, make README.md's own move, and renumber that unit:

    mv "2 Animals/2 wolf.txt" "3 Stories/"; mv "3 Stories" "4 Stories"

- Right: `New, because "2 Animals/2 wolf.txt" was moved to "4 Stories/2 wolf.txt"`. Only that lesson
  went to another unit, and renumbering alone would have done no harm. NOTES.md says that a tie goes
  against "those that went to another unit", and that one "only renumbered isn't blamed".
- It said: `New, because "3 Stories/1 night.txt" was moved to "4 Stories/1 night.txt"`, and didn't
  name the drag. Giving the unit another title, with the same number, does the same.

**3. A lesson that's renamed and slightly edited is said to be added, and its findings lose their causes.**

In a copy of example/, make README.md's move and wait for the report. Then retitle the story, and
change one word of its note. I did this while the watcher was stopped, and then started it again.

    mv "3 Stories/1 night.txt" "3 Stories/1 at night.txt"
    sed -i s/meets/greets/ "3 Stories/1 at night.txt"

- Right: ᎠᏂᏩᏯ isn't new, and its cause is still the move of `2 wolf.txt`. The story has the same
  forms, unit, number and place. NOTES.md only lets a lesson be told as added if it's "moved and
  mostly rewritten".
- It said: `New, because "3 Stories/1 at night.txt" was added`. The true cause is lost for good.
- It also happens under a running watcher when `2 b` becomes `3 b`, and its `1.txt` gains a `!`. Both
  saves put a new file in the old one's place, as many editors do.
- With saves in place, it happens when `2.txt` (`osiyo gitli wado`) and `3.txt` (`osiyo gitli wado
  waya`) become `3.txt` and `4.txt`, and each gains a `!`. It said that `4.txt` was added.

**4. A taught word that directly follows some emoji is reported as never taught.**

Scan `1 a/1.txt` with `teach: osiyo waya`, and `1 a/2.txt` with `⭐️waya ❤️osiyo 👍🏽osiyo`. The star and
the heart each end with the invisible U+FE0F, and the thumb with the skin tone U+1F3FD.
- Right: no findings. NOTES.md says that a form is "letters, accents, digits and apostrophes", and
  part of an emoji is none of those.
- It gave three findings. Two read as `waya in "1 a/2.txt", line 1: never taught` and the same for
  `osiyo`, with U+FE0F unseen before the word, so a writer can't tell what's wrong. The third is
  `🏽osiyo`.

### For the owner to decide
I saw each of these. They're documented or could be meant, but could hurt.
- **A scan exits with 0 although lessons weren't checked.** `1 a/2.docx` and `Unit Two/1.txt`, each with
  an untaught word, are only listed under "Not checked". A script that goes by the exit code passes them.
- **A `--by-word` line can promise a lesson that doesn't teach the word.** The list has `ᎠᎹ, ama` and
  `ᎠᎹ, a:ma`, a story has `ᎠᎹ ama`, and a later lesson teaches `a:ma`. The line is `ᎠᎹ / ama in …: not
  taught until …`, but `ama` is never taught. This is the second open question in NOTES.md.
- **Saving a file that isn't a lesson can hold the report back for as long as it goes on,** if each
  save replaces the file. With `--settle 2s` and `1 a/plan.docx` saved each second, a deleted teacher
  went unreported for all 20 seconds, with no message.
- **A unit that's away for one report loses its findings' causes,** if other lessons stayed. On its
  return they're blamed on its lessons being added.
- **One run with a larger `--gap` erases the causes of the shorter gaps.** After `--gap 2`, `--gap 5` and
  `--gap 2` again, a gap that had a cause has "no known cause".
- **A half-written lesson is judged if its folder has only just arrived,** as NOTES.md says. Half of
  `waya` was reported as `wa`, until the file was finished.
- **A words.txt of the teachers' own in the reports folder is overwritten** with no message, as
  README.md warns.
- **`Lesson10.txt` is taken before `Lesson 2.txt`,** which gave a false finding with no warning.
- **A folder such as `Backup 2026` is the last unit,** and the copy of word-forms.txt in it is a lesson.
- **Some pasted text gives findings that are hard to understand.** Word's bullet U+F0B7 is a word that's
  never taught. Backticks and `^` stick to a word. A byte-order mark in the middle of a file, as from
  joining two lessons, stops the `teach:` after it from teaching.

## 2027-01-09, of efd5828
A second review of the same code, which looked where the first didn't. I found four more bugs, and
numbered them on from those above, which are still open. Two give a wrong cause, one is slow, and one
judges half a lesson. I changed no code.

### What I tried
- Lessons, units, a curriculum and reports that the program has no permission to read or write.
- A save of the reports that fails partway, by a limit on file size, and output to a full device.
- Copying a lesson, deleting one and writing another, empty placeholders, changing every line ending,
  exchanging two units in one call, and turning a hidden or drafts folder into a unit.
- Words with up to 21,262 forms, words that every lesson teaches again, and a restart with 750,000
  findings, which took 3 seconds.
- A second program at a half-written lesson, a slow restore, and scans while a lesson is being moved.
- Time zones, odd paths for `--reports`, and one reports folder used for two curricula.
- I didn't try a real shared or full disk.

### Bugs
For each, start `words watch c --reports r`, wait for its report, and then make the changes in one
reshuffle. Except in 7, `c` is a copy of example/, and the commands are run inside it.

**5. If a lesson is copied and the original is then edited, the report tells of a move that nobody made.**

    cp "2 Animals/2 wolf.txt" "3 Stories/2 again.txt"
    sed -i s/teach/review/ "2 Animals/2 wolf.txt"

- Right: both findings are `New, because "2 Animals/2 wolf.txt" was edited`. That lesson still has its
  path and all its forms, and the copy did no harm. See rule 7 in NOTES.md. It's what the program says
  if the edit is saved in place, but `sed -i` puts a new file in the old one's place, as many editors do.
- It gave two causes, and didn't name the edit: `"2 Animals/2 wolf.txt" was added`, and
  `"2 Animals/2 wolf.txt" was moved to "3 Stories/2 again.txt"`.
- It also loses old causes for good. Make README.md's move and wait for the report. Then copy
  `1 night.txt` to `3 day.txt`, and run `sed -i s/meets/greets/` on `1 night.txt`, which only changes
  a note. The old finding became `New, because "3 Stories/1 night.txt" was added`. That happens across
  a restart too, so the copy and the edit may be days apart.
- Unlike in 1 to 3, nothing is renamed, and no two lessons are the same in either report.

**6. If a word's teacher is deleted and another lesson is written, the new lesson can get the blame.**

    rm "2 Animals/2 wolf.txt"
    printf '# The bear\nteach: ᏲᎾ\n\nᎣᏏᏲ, ᏲᎾ!\n' > "2 Animals/3 bear.txt"

- Right: ᎠᏂᏩᏯ is `New, because "2 Animals/2 wolf.txt" was taken out`. It says that if the two commands
  are run in the other order. The bear never taught or used the word, and rule 7 says that a cause is
  "not one that had nothing to do with it".
- It said: `New, because "2 Animals/3 bear.txt" was edited`, and didn't name the deleted lesson. Another
  try, with a third lesson between the two, also said that the wolf `was moved to` the bear.
- This was on ext4, where the new file can get the deleted one's inode, as `ls -i` shows. The two lessons
  share only their greeting, which is half of their forms.

**7. If words have thousands of forms, the watcher takes minutes over what a scan does at once.**

In an empty `c`, with bash, before the watcher starts:

    mkdir 1 2
    for v in {1..10}; do echo v${v}f{1..10000},; done > word-forms.txt
    echo teach: v{1..10}f1 > 1/1.txt
    for n in {1..1000}; do echo v{1..10}f{2..21} > 2/$n.txt; done

Then either run `mv 1 3`, or move word-forms.txt away.
- Right: a report within seconds. README.md gives 1 to 8 seconds for three times as many lessons, and
  that test's list has 100,000 forms too. The code's own comments expect a verb to have thousands.
- With `--settle 300ms` it took 109 seconds for the move, and 162 for the list. A scan of either took
  under 0.2 seconds. With only 21 forms on each line, the list's removal took 1.2 seconds.
- Meanwhile it prints nothing, and report.txt still says that there are no findings.
- With 100 words of 2,000 forms, in 1,000 random lessons of 300 words, the list's removal took 202 seconds.

**8. A half-written lesson is judged if another program opens it for writing and closes it.**

    exec 3> "2 Animals/2 wolf.txt"; printf tea >&3
    sleep 1; touch "2 Animals/2 wolf.txt"; sleep 20
    echo "ch: ᏩᏯ" >&3; exec 3>&-

- Right: no report until the lesson is finished, as happens without the `touch`. NOTES.md says that if a
  lesson "has been written to and is still open, the quiet period begins a minute after that write",
  and none of its exceptions applies.
- With the usual `--settle`, it reported `tea` and ᎠᏂᏩᏯ as never taught during the pause. The next
  report takes them back.

### For the owner to decide
I saw each of these. They're documented or could be meant, but could hurt.
- **Two lessons with the same number aren't reported,** though two such units are, and dragging a lesson
  often makes a pair. With `2 wolf.txt` beside `2 night.txt` there's a finding. Retitle the story
  `2 woods.txt`, and the scan exits with 0.
- **A scan doesn't wait for a reshuffle, and can miss a lesson that's being moved.** With a story that
  has an untaught word moved back and forth between two units, 11 of 200 scans exited with 0.
- **If the curriculum's own folder goes with a shared disk, the watcher exits,** as NOTES.md says, and
  report.txt keeps its last all-clear. README.md's "as when a shared disk drops out, the watcher …
  keeps running" only holds if an empty folder is left behind. It also exited when the folder was
  unreadable for a tenth of a second.
- **A slow copy of a recording splits a restore in two.** While `song.mp4` was being written for longer
  than `--settle`, the one lesson that had arrived was judged. The other lessons' findings were then
  blamed on their being added.
- **A lesson that's unreadable for one report loses its findings' causes.** They become `New, because
  … can be read again`.
- **One run on another curriculum, with the same `--reports`, erases every cause** with no warning.
- **If one report file can't be saved, no findings are printed either.** With words.txt read-only, it
  logs that it'll try again, and report.txt keeps its all-clear.
- **A new lesson file that's open but not yet written to is judged as empty,** as when an editor has
  renamed the old one to `2 wolf.txt~` and then stalls for longer than `--settle`.
- **Setting just a lesson's modification time, without opening it, holds the report back for a minute.**
- **A translation on a `teach:` line is taught.** After `teach: waya (wolf)`, English `wolf` passes in
  every story, and gets gaps of its own.
- **A form that's alone on one line of the list, and linked on another, gets false-looking gaps.** With
  the lines `waya` and `waya, ᏩᏯ`, it said that `waya` was missing from lessons that have ᏩᏯ.
