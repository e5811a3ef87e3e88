# Words Before They're Taught

`words` helps the writers of a Cherokee curriculum to notice two things. One is a word that a lesson
uses before the children have been taught it, which is called a *premature use*. The other is a
*long gap*, in which a taught word goes unpracticed for too many lessons in a row. Together these are
its *findings*.

It can check the curriculum once, or keep watching it. When lessons are saved, renamed or dragged
elsewhere, the watcher waits for the reshuffle to finish. Then it reports what's new, and the change
that caused it. It runs on Linux, and it only reads the curriculum.

## Writing the curriculum
A curriculum is a folder of text files. The one in example/ only shows the format, and no speaker
has checked it.

    example/
      word-forms.txt
      1 Greetings/
        1 hello.txt
      2 Animals/
        1 dog.txt
        2 wolf.txt
      3 Stories/
        1 night.txt

A **unit** is a folder whose name begins with a number, or with one word and a number, such as
`3 Animals` or `Unit 3`. Units are taught in the order of their numbers.

A **lesson** is a UTF-8 `.txt` file directly in a unit. Lessons go by name, with 2 before 10. Other
files and folders are listed as not checked. This is the lesson `2 Animals/1 dog.txt`:

    # The dog
    teach: ᎩᏟ
    review: ᏩᏙ

    ᏏᏲ, ᎩᏟ!

- A line that begins `teach:` teaches its words, for the whole of that lesson and all later ones.
  Nothing else teaches a word.
- A line that begins `review:` reviews its words.
- A note runs from `#` to the end of the line, and isn't checked.
- All other text is practice, apart from the `preview:` and `retire:` lines under "Excusing a
  finding". Names and English count as words too.

A **form** is one spelling of a word. The list **word-forms.txt**, beside the units, has one word on
each line, with commas between its forms:

    ᎣᏏᏲ, ᏏᏲ, osiyo  # hello
    ᏩᏯ, ᎠᏂᏩᏯ, waya  # wolf, wolves

Teaching or practicing one form counts for the others on its line. So the lesson above may use ᏏᏲ,
since the one before it teaches ᎣᏏᏲ. Nothing else links forms, so `Osiyo` and `osiyo` are two words
until a line has both.

## Trying it
From this folder, build the program, make a copy of the example, and start watching the copy:

    stet release -o out/words
    mkdir -p tmp && cp -R example tmp/demo
    out/words watch tmp/demo --reports tmp/reports --settle 2s

Its first report has no findings. Now, from another terminal in this folder, move the lesson that
teaches "wolf" to after the story that uses it:

    mv "tmp/demo/2 Animals/2 wolf.txt" "tmp/demo/3 Stories/"

Two seconds later the watcher prints this, with your own date and time:

    2027-01-09 09:41. Checked 4 lessons in 3 units.

    Used before they're taught: 1 (1 new)
      New, because "2 Animals/2 wolf.txt" was moved to "3 Stories/2 wolf.txt":
        ᎠᏂᏩᏯ in "3 Stories/1 night.txt", line 2: not taught until "3 Stories/2 wolf.txt"

    Long gaps in practice: 0

Ctrl-C stops it. To check just once, and print every finding that isn't excused, run a scan:

    out/words scan tmp/demo

A scan exits with 0 if there are no such findings, 1 if there are some, and 2 if something couldn't
be read or no lesson was found.

## Options and reports
| Option | Default | What it does |
|-|-|-|
| `--gap LESSONS` | 10 | A taught word that's missing from more lessons in a row than this is reported |
| `--learned LESSONS` | off | Excuses the gaps of a word that has been in this many lessons, which is at least 1 |
| `--all` | | Has a scan list the excused findings, and not just count them |
| `--by-word` | | Shows each premature word on one line, in a scan and in the short report |
| `--settle TIME` | 10s | How long nothing has to change before the watcher judges |
| `--reports FOLDER` | | Where the watcher writes the files below, over any of those names. It has to be outside the curriculum |

The watcher keeps these files in the reports folder.

| File | What it has |
|-|-|
| report.txt | The short report, with the latest causes first |
| findings.txt | All that `scan --all` prints, with each known cause below its finding. It has a line for each use, even with `--by-word` |
| words.txt | Where each word is taught, practiced and reviewed |
| .words-memory | A copy of the last lessons that were judged, so that causes outlast a restart, and changes made meanwhile get theirs |

A gap ends at a lesson that teaches, practices or reviews the word. The lessons from a word's last
appearance to the end of the curriculum count as a gap too.

If every lesson disappears from the curriculum's folder, the watcher reports that and keeps running.
When there are lessons again it reports again, and the findings still have their causes, even after
a restart.

## Excusing a finding
You can excuse a finding that you mean to live with. It then leaves its section, and doesn't affect
the exit code. The reports count these under `Excused`, and `scan --all` and findings.txt list each
with the first of these reasons that applies.

| Reason | How | What it excuses |
|-|-|-|
| known | Put names, English and words from home in **known-words.txt**, beside the units. It's split into forms as a story is, and may have `#` notes | Every premature use of them. One that's also taught still has gaps |
| previewed | Begin a line with `preview:` | Premature uses of its words anywhere in that lesson |
| retired | Begin a line with `retire:`, and its words rest from the next lesson on | A gap that wouldn't be long without the lessons in which the word rests |
| learned | Give `--learned LESSONS` | A gap that begins once the word has been in that many lessons, counting from the last one that taught it, and including that one |

Knowing, previewing or retiring a form reaches as far through word-forms.txt as teaching it would.
The two kinds of line don't teach, practice or review anything. A later lesson that teaches a word
starts it afresh: it no longer rests, and its count begins again. Practice doesn't end a rest.

To the watcher an excused finding is mended. If it loses its excuse it's new, and its cause names
what took the excuse away.

## Signs in and around a word
- An apostrophe is always part of a word, since it may be a glottal stop. Put speech in double quotes.
- Hyphens, colons, middle dots and question marks inside a word are part of it, as in `o-si-yo` or
  `ge:?i`. But a run of them with two or more hyphens is a dash, as in `ama--osiyo` or `ama?--osiyo`,
  and separates words.
- **At the start or end of a word, those signs are punctuation,** so `ama:` is read as `ama`. For a
  long vowel or a glottal stop there, write `ː` or `ʔ`, which are safe anywhere.
- The characters that end or color an emoji separate words as a space does, so `❤️waya` is read as
  `waya`. They're U+FE0E, U+FE0F, the keycap U+20E3 and the five skin tones. Accents and other marks
  are part of a word.

## One line for each word
Moving one lesson can make a word premature in dozens of others, and `--by-word` gathers those uses.
To see that, go on from "Trying it":

    mv "tmp/demo/1 Greetings" "tmp/demo/4 Greetings"
    out/words scan tmp/demo --by-word

The report then has this section:

    Used before they're taught: 6
      ᏩᏙ in "2 Animals/1 dog.txt", line 3: not taught until "4 Greetings/1 hello.txt"
      ᏏᏲ / ᎣᏏᏲ in "2 Animals/1 dog.txt", line 5, and 2 more lessons: not taught until "4 Greetings/1 hello.txt"
      ᎠᏂᏩᏯ in "3 Stories/1 night.txt", line 2: not taught until "3 Stories/2 wolf.txt"

A line names up to three of the forms that were used too early. Its place is that of its first use,
and the lines go in the order of those. The heading and "… and N more" still count uses. Excused
uses are left out, and the short report gathers each cause's uses separately.

Forms only share a line if the list links every two of them and they have the same ending, which is
the "not taught until …" or "never taught". So a form that's on two lines of the list joins the first
line where both are so, or else begins its own.

## Telling lessons apart
A finding keeps its cause for as long as the watcher knows its lesson for the same one. It compares
the folder with the one that it last reported on, so these rules also hold for changes that were made
while it was stopped.

- **Copying.** A lesson that keeps its path and its forms, while no other lesson changes its path, is
  the same lesson, however it was saved. Its copy is the added one.
- **Retitling.** If a vanished path and a new path have the same forms under the same labels, and no
  other lesson has exactly those, that's one lesson renamed, whatever its notes and punctuation.
- **Renumbering.** If only names have changed, and the lessons' texts come in the same order as
  before, each lesson is the one that had its place.

## Limits
**Beyond those three rules, telling lessons apart is a guess,** from the files' paths, inodes, titles
and words. A wrong guess never changes a finding, but it can call an old one new, lose its cause for
good, or blame the wrong change. That can happen if one of these comes between two reports:
- A lesson is copied or renamed, and also gains or loses words.
- A lesson is copied and edited, while another is moved or renamed.
- A lesson is edited and renamed, and has the same words as another or takes another's path.
- A lesson is deleted, and a similar one is written.
- Some edits leave just the texts that a move would leave. They may be taken for that move (see
  "Telling lessons apart" in NOTES.md).

The watcher has four other known limits:
- If a lesson is dragged to a unit that's also renamed, the story that it passed may be blamed.
- If words have thousands of forms, the watcher can take minutes to report.
- A half-written lesson may be judged if another program opens it for writing and closes it, as
  `touch` does.
- When a shared disk drops out, the watcher only keeps running if the curriculum's own folder stays.

## What's proved, and what's tested
A rule that's proved holds for every curriculum, whenever the program gives an answer. One that's
only tested has been tried on examples, and often on random curricula too. `stet prove` checks the
proofs, and `stet test --scripts` runs the tests. Those in src/scenes/ run the whole program, with a
file for each subject.

The rules under the next three headings are proved. The proofs begin once the files have been read
and split into forms, and end before the reports are worded. So for all of them, these jobs are only
tested:
- telling which files are lessons, which can't be read, and what order they go in
- finding the forms, labels and notes in a lesson, the list or known-words.txt
- passing on the options, such as `--gap` and `--learned`
- wording, ordering and counting what's in a report

### Findings
- **Every premature use and every long gap is reported or excused, just once, and nothing else is**
  (src/review.stet).
  - A form is premature in a lesson if neither that lesson nor an earlier one teaches it, or a form
    that's linked to it.
  - "Not taught until" names the first lesson that does, which is always a later one. "Never taught"
    means that no lesson does.
  - Whenever a taught word is missing from too many lessons in a row, that's found. The gap runs from
    one lesson with the word to the next, or to the end.
- **A finding is excused just when it's known, previewed, retired or learned,** as the table above
  says, and it has the first reason that applies. "Retired in" names the lesson that began the rest
  (src/review.stet, src/excuses.stet and src/timeline.stet).
- **Two forms are linked just when one line of the list has both** between its commas, spelled the
  same apart from spaces and parts of emoji around them (src/word_list.stet).
- **The lessons found for a word in words.txt are just those that teach, practice or review** one of
  its forms (src/usage.stet).

### Scans
- **A scan that has printed its report exits with 0 just when** it found lessons, has no file or unit
  that it failed to read, and has no findings but excused ones. Without lessons it exits with 2
  (src/main.stet). It can exit with 0 although files are "Not checked", such as a lesson saved as
  .docx, or there are other "Problems", such as a bad entry in the list.
- **`--by-word` gathers every reported use, and no other** (src/reports.stet and src/gathering.stet).
  - Each form is on one line of the report, and all the forms on a line are linked to each other.
    Linked forms share a line, unless their endings differ or that would bring together two that
    aren't linked.
  - A line's ending, "not taught until" or "never taught", is true of every use on it.
  - Which line a form joins when two would do is only tested. So is that the watcher gathers by cause,
    and that `--by-word` changes no finding and no cause.

### The watcher
- **The findings that it saves are those of a fresh scan** of the folder as it was when it last
  settled, whatever came before (src/watcher.stet and src/history.stet). Noticing a change, telling
  when the folder has settled, and going on to save the reports are only tested.
- **It takes a lock before it saves the reports.** That this keeps a second watcher out is only tested.
- **A spell with no lessons at all changes no later finding or cause,** and nothing that's saved for a
  restart, once there have been lessons (src/history.stet and src/memory.stet). That the watcher
  remembers from one report to the next, and after a restart, is only tested.
- **A premature use counts as old just when the findings before had that form in the same lesson**
  (src/causes.stet). Telling which lesson is the same one is only tested, and so is which change gets
  the blame. "Limits" says when each of those can go wrong.

The program may only write in the reports folder. The limits in package.stet say so, and they're
checked as it's built and as it runs.

### The rest is only tested
- **Spelling.** Splitting text into forms is compared with a plain model, on every short arrangement
  of letters, marks, joiners and spaces, and on random text. Accents, tone numbers and apostrophes
  are tried at both edges of a form, and every run of up to three joiners there and inside it. The
  eight parts of emoji are tried in place of any space, in a lesson, the list and known-words.txt.
- **Reading and printing.** Random files, with forms that differ only by a capital or a mark, have to
  give a model's findings and index, line for line. That covers labels, notes, line numbers and the
  order of lessons. A scan by word has to equal the plain scan, gathered by a model. The short
  report is tested by examples.
- **Causes,** on random reshuffles. A finding has to be called old just when it was reported before,
  and to keep its cause through later reshuffles and restarts. Each reshuffle is also replayed with
  only some of its changes, to see that each blamed change had a part in the finding, and that each
  change that it took to lose a word's teacher or a premature use's excuse is named. Other changes
  with a part may go unnamed (see "Causes" in NOTES.md). Lessons that have to be guessed at, and the
  wording of a cause, are mostly left to examples. In a much longer run than the tests make, the
  replay disputed a cause in about 1 reshuffle in 50,000. Each of those had three or more changes at
  once.
- **Telling lessons apart.** Each of the three rules is tried on random curricula, in which lessons
  often have the same forms or text, and files get any inodes. Old findings have to keep their causes,
  with or without a restart.
- **Spells without lessons.** A watcher whose lessons are taken away and brought back, with restarts
  and changes meanwhile, has to end with the same reports as one that was stopped for that time.
- **Waiting** for a reshuffle to finish, and that the settled findings equal a scan's. Those run on a
  simulated machine, with several writers at once, half-written lessons that are moved, failing disks
  and power cuts, and on real kernel events in test/watch.sh.
- **Size.** With 3,000 lessons and 900,000 words, test/large.py gets each report in 1 to 8 seconds.
