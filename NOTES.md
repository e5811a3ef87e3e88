# Notes

## Open questions
None.

## Rules that must always hold
1. I'm told of every word that a lesson uses before the children have been taught it, and of no
   other, wherever the lessons have been moved. It's either reported or excused.
2. I'm told of every long gap in a taught word's practice, and of no other. It's either reported or
   excused.
3. Two forms count as one word only if one line of our list has both.
4. Our spelling is never altered, in our files or in a report. A word with signs inside it is taught,
   linked and reported whole, and no part of an emoji that README.md lists is ever part of one.
5. A reshuffle isn't judged until it has finished.
6. Once things have settled, the watcher's findings are those of a fresh scan.
7. Each new finding names the change that caused it, and not one that had nothing to do with it.
8. A finding never loses its cause to a spell with no lessons, or to copying, retitling or
   renumbering within README.md's rules for telling lessons apart.
9. A check that found no lessons is never passed off as a clean one.
10. A finding is excused just when it's known, previewed, retired or learned, wherever the lessons
    have been moved. The reported and the excused together are exactly what we'd get without
    known-words.txt and `--learned`, and with `preview:` and `retire:` lines as notes.
11. `--by-word` only gathers. It leaves out no reported use, adds none, and changes no finding and no
    cause. Each line's ending is true of every use on it.

## Other rules
These are the ones that neither SPEC.md nor README.md gives.

Words
- A form is a run of letters, accents, digits and apostrophes with at least one letter. An apostrophe
  may be `'`, `’` or `‘`. Each of those makes another spelling, as does an accent typed another way.
- Invisible joiners are part of a form where a colon would be. A soft hyphen is one of them, and
  doesn't count as a hyphen.
- The parts of emoji in rule 4 may stand around a label or an entry of the list, as a space may.
- A form on two lines of the list, as ᎠᎹ may be for water and for salt, belongs to both words.
  Teaching or practicing it counts for both, and the other forms of the two lines stay apart.
- An entry of the list that isn't one form, such as a phrase or one with an emoji in it, is reported
  and links nothing.
- A line ends at any of Unicode's line and page breaks, as word processors make them.
- A line of practice may begin `practice:`. All five labels may be in any case.

Excuses
- An entry that excuses nothing is no error.
- known-words.txt has no labels, so `Review:` there is just the word `Review`. If the file can't be
  read, it excuses nothing, and is reported as a lesson would be.
- `preview:` and `retire:` lines are like notes for line numbers and words.txt.
- A rest begins after the first `retire:` line in or since the last lesson that taught the word, and
  "retired in" names that lesson.
- A gap that a rest doesn't excuse is reported whole, with the lessons in which the word rests.
- For `--learned`, a lesson counts once, however many of the word's forms it has.

One line for each word
- Forms join their lines in the order that they're first reported, each with all its uses. Only the
  uses that are being gathered have a say in which line that is.

Files
- A name that begins with `.` or `~`, ends with `~` or is wrapped in `#` is ignored without a word.
- The word before a unit's number may have accents, apostrophes and the parts of emoji in rule 4, but
  no hyphen or other joiner.
- A number in a name includes letters that touch it and further numbers after a dot, so the order
  is `3. Birds`, `3.1 Owls`, `3b Bats`.
- Units with the same number are reported, and go by the rest of their names.
- Links aren't followed. A lesson that can't be read is reported, and counts as an empty lesson.
  A unit that can't be read is reported, and counts as having no lessons.
- Whenever no lesson is found, that's the first problem. An empty or unreadable lesson is still one.
- A control character in a file's name is shown as �.

Causes
- A finding keeps the cause that it first had until it's mended. One that's there at the watcher's
  first look has none. It's marked as new until the curriculum next changes.
- Lessons that come back after a spell without any are compared with the last curriculum that had
  some. If nothing differs, what was marked as new still is. A finding that's new on their return
  has the time of that report. If the watcher has never seen a lesson, the first ones count as added.
- A gap that was reported isn't new if it has only grown between the same two ends, or is what's left
  of a longer one. Two words that share a form each have their own gaps and causes.
- A change is only blamed if it brought a finding about, took away a lesson that taught the word in
  time, took away some of what had excused it, or made a new gap what it is. So one may be named
  although another was enough by itself.
- A cause names at least one change that brought the finding about. It needn't name one that only
  mattered because of others, as when a story gains a form just as the list stops linking that form.
- If one change was enough to end a rest or undo a word's being learned, those that only helped
  aren't named. Nor is the loss of a `retire:` line that would no longer have counted anyway.
- A gap that's only reported because of another `--gap` or `--learned` isn't new, and has no known
  cause.
- A finding that an earlier version reported with part of an emoji in its form has no known cause.
- A lesson that was only renumbered isn't blamed. If several renamings could explain the new order,
  the fewest are blamed, and in a tie those that went to another unit.
- A cause names at most three changes, and counts the rest. Each section of the short report shows
  at most four causes, with four lines each.

Telling lessons apart
- A lesson keeps its forms if it has the same ones under any labels. It may also gain or lose forms
  that are only previewed or retired.
- A lesson counts as having changed its path if its exact text has turned up at another, and its own
  path has been given to another lesson's text, or has gone. One that has gone doesn't count if a
  lesson whose path is still there had the same text.
- For a lesson to be known by its forms and labels, no other may have just those, either before the
  reshuffle or after it. Their order and how often they come make no difference.
- A lesson that's moved and mostly rewritten in one reshuffle is told as one taken out and another
  added. One that's put at another's path may be told as an edit of it.

Watching
- The quiet period is the time that `--settle` gives. A longer pause makes two reshuffles of one, and
  each is judged. The first report also waits for the quiet period.
- If a lesson, the list or known-words.txt has been written to and is still open, the quiet period
  begins a minute after that write, even if it or its unit is then renamed. That needs the system to
  have told of the write, which it doesn't for one made before the file was a lesson, in a folder
  that has only just arrived, or from another machine. README.md's "Limits" has one more case.
- Writing to any other file that's already there holds nothing up.
- Changes that cause no event, as from another machine on a shared disk, are looked for each minute.
- If the disk fails or the reports can't be saved, the watcher says so and tries again in 30 seconds.
- While there are no lessons, a report is printed for any other change to the folder too.
- If the curriculum's folder goes, and isn't back after the quiet period, the watcher exits with 2.
- Only one watcher may use a reports folder. A deleted one is made again for the next report, and if
  another watcher has taken it by then, the first exits with 2.
- A damaged `.words-memory` is reported and replaced. So is one from a version that took the lessons
  in another order.
