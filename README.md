# Words Before They're Taught

`words` watches a curriculum on Linux. When lessons are saved, renamed or dragged elsewhere, it waits
for the reshuffle to finish. Then it reports the words that are now used before they're taught, the
long gaps in practice, and the change that caused each. It only reads the curriculum.

## Trying it

    stet release -o out/words
    mkdir -p tmp && cp -R example tmp/demo
    out/words watch tmp/demo --reports tmp/reports --settle 2s

After its first report, move a lesson from another terminal or a file manager:

    mv "tmp/demo/2 Animals/2 wolf.txt" "tmp/demo/3 Stories/"

Two seconds later it prints:

    2027-01-09 09:41. Checked 4 lessons in 3 units.

    Used before they're taught: 1 (1 new)
      New, because "2 Animals/2 wolf.txt" was moved to "3 Stories/2 wolf.txt":
        ᎠᏂᏩᏯ in "3 Stories/1 night.txt", line 2: not taught until "3 Stories/2 wolf.txt"

    Long gaps in practice: 0

Ctrl-C stops it. `out/words scan tmp/demo` checks once and prints every finding. It exits with 0 if
there are none, 1 if there are some, and 2 if something couldn't be read.

| Option | Default | |
|-|-|-|
| `--gap LESSONS` | 10 | A taught word that's missing from more lessons in a row than this is reported |
| `--settle TIME` | 10s | How long nothing has to change before the watcher judges |
| `--reports FOLDER` | | Where the watcher writes the files below. It has to be outside the curriculum |

| In that folder | |
|-|-|
| report.txt | The short report, with the latest causes first |
| findings.txt | All that a scan prints, with each known cause below its finding |
| words.txt | Where each word is taught, practiced and reviewed |
| .words-memory | A copy of the lessons as last judged, so that causes outlast a restart, and changes made meanwhile get theirs |

## Writing the curriculum
example/ is a small one. It only shows the format, and no speaker has checked it.

- A **unit** is a folder whose name begins with a number, or with one word and a number, such as
  `3 Animals` or `Unit 3`. Units are taught in the order of their numbers.
- A **lesson** is a UTF-8 `.txt` file directly in a unit. Lessons go by name, with 2 before 10.
  Other files and folders are listed as not checked.
- In a lesson, a line that begins `teach:` teaches its words, for the whole of that lesson and all
  later ones. A line that begins `review:` reviews them. All other text is practice, apart from
  notes, which run from `#` to the end of the line.
- **word-forms.txt**, beside the units, has one word on each line, with commas between its forms.
  Teaching or practicing one form counts for the others on its line. Nothing else links forms, so
  `Osiyo` and `osiyo` are two words until a line has both.
- An apostrophe is always part of a word, since it may be a glottal stop. Put speech in double quotes.

## What's proved, and what's tested
These are proved, for any lessons and list once they've been read:
- A form is found premature in a lesson exactly when neither that lesson nor an earlier one teaches
  it, or teaches a form that shares a line of the list with it.
- Given the lessons that a word appears in, every stretch without it that's too long is found, and
  no other. Collecting those lessons, from the one that teaches it on, is only tested.
- Updating the watcher's history with a reading of the folder gives the findings that judging that
  reading afresh does.

The rest is only tested:
- Splitting text into forms without altering them, reading the list, the order of lessons, and what
  the reports print. The findings are also compared with a slow model's on random curricula.
- Causes, by examples and on random reshuffles.
- Waiting for a reshuffle to finish, and that the settled findings equal a scan's. Those run on a
  simulated machine, with several writers at once, failing disks and power cuts, and on real kernel
  events in test/watch.sh.
- Size. With 3,000 lessons and 900,000 words, test/large.py gets each report in 1 to 4 seconds.
