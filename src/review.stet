// Judges one snapshot of the curriculum. Every lesson is judged afresh each time, so nothing that
// depended on a moved lesson can be overlooked.
import ./excuses { Excuse, Excuser, is_use_excuse }
import ./gaps { Gap, Stretch, Thresholds, is_long_gap, is_taught_by }
import ./known_words
import ./lessons { Lesson }
import ./premature { Premature, covers, is_first_teacher, is_premature }
import ./snapshot { Snapshot }
import ./spelling
import ./timeline { fresh_word_has_no_excuse, is_gap_excuse }
import ./usage { Usage }
import ./word_list { Word, WordList, are_lines, is_word }

pub type Finding = premature(Premature) | gap(Gap)

pub data Excused { finding: Finding, reason: Excuse }

pub type Review {
  pub readonly snapshot: Snapshot,
  pub readonly thresholds: Thresholds,
  pub readonly lessons: List<Lesson>,
  pub readonly list: WordList,
  pub readonly known: Set<Text>,
  pub readonly usage: Usage,
  // Both have the premature words in the order of their lessons, and then the gaps from the longest
  // down.
  pub readonly findings: List<Finding>,  // those that aren't excused
  pub readonly excused: List<Excused>,
}
  claim @usage.is_of(@lessons)
  // The reported and the excused together are exactly the premature uses and the long gaps.
  claim every finding: Finding {
    (@findings.has(finding) or is_excused(@excused, finding))
      == is_true(finding, @lessons, @list.words, @thresholds.longest_gap)
  }
  // None is given twice.
  claim @findings.all_distinct(finding => finding)
  claim @excused.all_distinct(each => each.finding)
  claim every each in @excused { not @findings.has(each.finding) }
  // A finding is excused just when one of the four rules says so, and has the first that does.
  claim every finding in @findings {
    is_excuse(none, finding, @lessons, @list.words, @known, @thresholds)
  }
  claim every each in @excused {
    is_excuse(each.reason, each.finding, @lessons, @list.words, @known, @thresholds)
  }

spec fn is_excuse(
  excuse: Excuse?,
  finding: Finding,
  all: [Lesson],
  words: [Word],
  known: Set<Text>,
  thresholds: Thresholds,
) -> Bool {
  match finding {
    :premature(early) => is_use_excuse(all, words, known, early, excuse)
    :gap(gap) => is_gap_excuse(all, gap, thresholds, excuse)
  }
}

spec fn is_excused(excused: [Excused], finding: Finding) -> Bool {
  any each in excused { each.finding == finding }
}

spec fn is_true(finding: Finding, all: [Lesson], words: [Word], longest_gap: Int) -> Bool {
  match finding {
    :premature(early) => is_premature(all, words, early.lesson, early.form)
      and is_first_teacher(all, words, early.form, early.taught_later)
    :gap(gap) => is_word(words, gap.word) and is_long_gap(all, gap.word, gap.stretch, longest_gap)
  }
}

pub fn Review.of(take snapshot: Snapshot, thresholds: Thresholds) -> Review {
  // What's judged is every lesson of the snapshot, in its order, and its own list and known words.
  claim result.snapshot == old snapshot and result.thresholds == thresholds
  claim result.lessons.size == result.snapshot.lessons.size
  claim every at, file in result.snapshot.lessons {
    identical(result.lessons[at], Lesson.parse(file.path, file.text else ""))
  }

  claim are_lines(
    result.list.words,
    spelling.lines_without_notes(result.snapshot.word_list else ""),
  )

  claim identical(result.known, known_words.parse(result.snapshot.known_words else ""))

  parsed = snapshot.lessons.map(file => Lesson.parse(file.path, file.text else ""))
  list = WordList.parse(snapshot.word_list else "")
  known = known_words.parse(snapshot.known_words else "")
  index = Usage.of(parsed)
  (findings, excused) = set_apart(
    findings_of(parsed, list, index, thresholds.longest_gap),
    Excuser.of(parsed, list, known, index, thresholds),
  )
  Review { snapshot, thresholds, lessons: parsed, list, known, usage: index, findings, excused }
}

spec fn is_given_by(excuse: Excuse?, finding: Finding, excuser: Excuser) -> Bool {
  is_excuse(excuse, finding, excuser.lessons, excuser.list.words, excuser.known, excuser.thresholds)
}

fn set_apart(take all: List<Finding>, take excuser: Excuser) -> (List<Finding>, List<Excused>) {
  proved require every finding in all {
    is_true(finding, excuser.lessons, excuser.list.words, excuser.thresholds.longest_gap)
  }

  proved require all.all_distinct(finding => finding)

  claim every finding: Finding {
    (result.0.has(finding) or is_excused(result.1, finding)) == (old all).has(finding)
  }

  claim result.0.all_distinct(finding => finding) and result.1.all_distinct(each => each.finding)
  claim every each in result.1 { not result.0.has(each.finding) }
  claim every finding in result.0 { is_given_by(none, finding, old excuser) }
  claim every each in result.1 { is_given_by(each.reason, each.finding, old excuser) }

  var reported = List<Finding>(), excused = List<Excused>()
  for index, finding in take all {
    invariant every other: Finding {
      (reported.has(other) or is_excused(excused, other)) == (old all)[..index].has(other)
    }

    excuse = match finding {
      :premature(early) => excuser.for_use(early)
      :gap(gap) => excuser.for_gap(gap)
    }

    match excuse {
      some(reason) => excused.push(Excused { finding, reason })
      none => reported.push(finding)
    }
  }

  (reported, excused)
}

fn findings_of(all: [Lesson], list: WordList, index: Usage, longest_gap: Size) -> List<Finding> {
  proved require index.is_of(all)

  claim every finding: Finding {
    result.has(finding) == is_true(finding, all, list.words, longest_gap)
  }

  claim result.all_distinct(finding => finding)

  too_soon = premature.find(all, list.words)
  long = gaps.find(all, list, index, longest_gap)
  too_soon.map(early => Finding.premature(early)) + long.map(gap => Finding.gap(gap))
}

// If no word is reported or excused as premature, the children have been taught every word that
// they meet.
pub proof fn no_report_means_no_surprise(review: Review, at: Size, form: Text) {
  require at < review.lessons.size and review.lessons[at].forms.has(form)
  require every finding in review.findings { finding is not :premature(_) }
  require every each in review.excused { each.finding is not :premature(_) }

  claim is_taught_by(review.lessons, [form], at)
    or any word in review.list.words { word.has(form) and is_taught_by(review.lessons, word, at) }

  // This is the finding that the use would have been, so it isn't premature.
  taught_later = review.lessons.find_where(lesson => covers(lesson, review.list.words, form))
  prove not review.findings.has(:premature(Premature { lesson: at, form, taught_later }))
}

// A writer is never sent to a lesson that the children have had already.
pub proof fn teacher_comes_later(review: Review, early: Premature) {
  require review.findings.has(:premature(early)) or is_excused(review.excused, :premature(early))

  claim if early.taught_later is some(at) { early.lesson < at < review.lessons.size }
}

// Any run of too many lessons without a taught word lies inside a gap that's reported or excused.
pub proof fn no_word_is_dropped_unnoticed(review: Review, word: Word, start: Size, end: Size) {
  require is_word(review.list.words, word) and is_taught_by(review.lessons, word, start - 1)
  require start + review.thresholds.longest_gap < end <= review.lessons.size
  require every at in start..end { not review.lessons[at].has_word(word, none) }

  claim any finding: Finding {
    (review.findings.has(finding) or is_excused(review.excused, finding))
      and finding is :gap(gap)
      and gap.word == word
      and gap.stretch.last_seen < start
      and end <= gap.stretch.until
  }

  decreases start + review.lessons.size - end

  if not review.lessons[start - 1].has_word(word, none) {
    no_word_is_dropped_unnoticed(review, word, start - 1, end)
  } else if end < review.lessons.size and not review.lessons[end].has_word(word, none) {
    no_word_is_dropped_unnoticed(review, word, start, end + 1)
  } else {
    found = Finding.gap(Gap { word, stretch: Stretch { last_seen: start - 1, until: end } })
    prove review.findings.has(found) or is_excused(review.excused, found)
  }
}

// A real mistake isn't buried by an excuse that was meant for another word or another lesson.
pub proof fn unlisted_use_is_reported(review: Review, early: Premature) {
  require is_true(:premature(early), review.lessons, review.list.words, 0)
  require not review.known.has(early.form)
  require not review.lessons[early.lesson].previewed.has(early.form)
  require every word in review.list.words { not word.has(early.form) }

  claim review.findings.has(:premature(early))
}

// If a word is taught and then dropped, that's reported whatever came before, unless it's retired
// from then on or one lesson is all that --learned asks for.
pub proof fn word_dropped_at_once_is_reported(review: Review, gap: Gap) {
  require is_true(:gap(gap), review.lessons, review.list.words, review.thresholds.longest_gap)
  require review.lessons[gap.stretch.last_seen].has_word(gap.word, :taught)
  require every at in gap.stretch.last_seen..gap.stretch.until {
    not review.lessons[at].retires(gap.word)
  }

  require review.thresholds.learned != 1

  claim review.findings.has(:gap(gap))

  fresh_word_has_no_excuse(review.lessons, gap, review.thresholds)
}
