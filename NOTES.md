# Notes

## Open questions
SPEC.md is a brief, so these were decided here. The teachers should confirm them.

- **How does a lesson say what it teaches?** By a line that begins `teach:`. A line that begins
  `review:` reviews, and all other text is practice. Merely appearing in a story teaches nothing.
- **Is a capital, an accent typed another way, or a curly apostrophe another spelling?** Yes. Such
  forms are only linked if the teachers' list links them.
- **What if a form is on two lines of the list,** as ᎠᎹ may be for water and for salt? It belongs to
  both words, and the other forms of the two lines stay apart. The program can't tell which one a
  lesson means, so teaching or practicing that form counts for both.
- **How long is a long gap?** More than 10 lessons in a row, unless `--gap` says otherwise. The
  stretch from a word's last appearance to the end of the curriculum counts too.
- **When has a reshuffle finished?** After 10 seconds without a change, unless `--settle` says
  otherwise. A longer pause makes two reshuffles of one, and each is judged.

## Rules that must always hold
1. I'm told of every word that a lesson uses before the children have been taught it, and of no
   other, wherever the lessons have been moved.
2. I'm told of every long gap in a taught word's practice, and of no other.
3. Two forms count as one word only if one line of our list has both.
4. Our spelling is never altered, in our files or in a report.
5. A reshuffle isn't judged until it has finished.
6. Once things have settled, the watcher's findings are those of a fresh scan.
7. Each new finding names the change that caused it, and not one that had nothing to do with it.
