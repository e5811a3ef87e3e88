// How findings and problems are put into words.
import printf
import ./gathering { Uses }
import ./names
import ./premature { Premature }
import ./review { Excused, Finding, Review }
import ./word_list { Word }

// Quotes a path or an entry of the list, which may have a line break or a terminal's escape in it.
pub fn quoted(text: Str) -> Text { "\"{printf.replace_control_chars(text)}\"" }

pub fn lesson(review: Review, at: Size) -> Text { quoted(review.lessons[at].path) }

// A verb may have hundreds of forms, so a word is named by its first few.
fn word_name(word: Word) -> Text {
  word.first_items(3).join(" / ") + if word.size > 3 { " / …" } else { "" }
}

pub fn summary(review: Review) -> Text {
  units = review.snapshot.units.size.with_noun("unit", "units")
  "Checked {review.lessons.size.with_noun("lesson", "lessons")} in {units}."
}

pub fn finding(review: Review, found: Finding) -> Text {
  match found {
    :premature(early) => use_line(review, early.form, early, "")
    :gap(gap) => {
      missing = "{word_name(gap.word)}: missing from"
      length = gap.stretch.length().with_noun("lesson", "lessons")
      last_seen = lesson(review, gap.stretch.last_seen)
      if gap.stretch.until == review.lessons.size {
        "{missing} the last {length}, after {last_seen}"
      } else {
        "{missing} {length} between {last_seen} and {lesson(review, gap.stretch.until)}"
      }
    }
  }
}

// Tells of a word's premature uses in one line.
pub fn gathered(review: Review, all: Uses) -> Text {
  name = word_name(Set.of(all.map(early => early.form)).keys())
  others = Set.of(all.map(early => early.lesson)).size - 1
  more = if others > 0 { ", and {others.with_noun("more lesson", "more lessons")}" } else { "" }
  use_line(review, name, all[0], more)
}

fn use_line(review: Review, name: Str, early: Premature, more: Str) -> Text {
  line = review.lessons[early.lesson].forms[early.form].line
  taught = match early.taught_later {
    some(at) => "not taught until {lesson(review, at)}"
    none => "never taught"
  }

  "{name} in {lesson(review, early.lesson)}, line {line}{more}: {taught}"
}

pub fn excused(review: Review, each: Excused) -> Text {
  reason = match each.reason {
    :known => "known"
    :previewed => "previewed"
    :retired(at) => "retired in {lesson(review, at)}"
    :learned => "learned"
  }

  "{finding(review, each.finding)} ({reason})"
}

// Returns what may have made the findings wrong or incomplete.
pub fn problems(review: Review) -> List<Text> {
  snapshot = review.snapshot
  var all = List<Text>()
  if review.lessons.is_empty() {
    all.push("No lessons were found. A lesson is a .txt file directly in a numbered folder")
  }

  for each in snapshot.unread { all.push("{quoted(each.path)} can't be read: {each.reason}") }
  if snapshot.word_list is none {
    all.push("No forms are linked, without {word_list.file_name}")
  }

  for entry in review.list.bad_entries {
    place = "{word_list.file_name}, line {entry.line}"
    all.push("{place}: {quoted(entry.text)} isn't one word form, so it isn't linked")
  }

  for at in 1..snapshot.units.size {
    (first, second) = (snapshot.units[at - 1][..], snapshot.units[at][..])
    if names.unit_number(first) == names.unit_number(second) {
      all.push(
        "{quoted(first)} and {quoted(second)} have the same number, and are taken in that order"
      )
    }
  }

  all
}
