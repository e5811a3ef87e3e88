// Compares the findings with those of a slow model, which is written from the rules in README.md,
// and those in NOTES.md under "Rules that must always hold", "Words" and "Excuses".
import random
import ./reports
import ./samples { Draft, forms, list_text, random_learned, random_lines, reviewed, some_forms }
import ./wording

fn Draft.has(self, form: Str) -> Bool {
  @taught.has(form) or @practiced.has(form) or @reviewed.has(form)
}

fn reaches(entries: [Text], lines: [List<Text>], form: Str) -> Bool {
  entries.any(entry => entry == form or lines.any(line => line.has(entry) and line.has(form)))
}

fn model_premature(drafts: [Draft], lines: [List<Text>], known: [Text]) -> Set<Text> {
  var found = Set<Text>()
  for at, draft in drafts {
    for form in forms {
      teacher = drafts.find_where(each => reaches(each.taught, lines, form))
      verdict = if reaches(known, lines, form) {
        "known"
      } else if reaches(draft.previewed, lines, form) {
        "previewed"
      } else {
        "reported"
      }

      if draft.has(form) and (teacher else drafts.size) > at {
        found.add("{form} in {at}, taught in {teacher else -1}: {verdict}")
      }
    }
  }

  found
}

// Goes through the lessons as the children do, and tells where the rest began in each that has one.
fn model_rests(drafts: [Draft], word: [Text]) -> List<Size?> {
  var rests = List<Size?>(), began: Size? = none
  for at, draft in drafts {
    if word.any(form => draft.taught.has(form)) { began = none }
    rests.push(began)
    if began is none and word.any(form => draft.retired.has(form)) { began = at }
  }

  rests
}

fn model_verdict(
  drafts: [Draft],
  word: [Text],
  from: Size,
  to: Size,
  thresholds: Thresholds,
) -> Text {
  rests = model_rests(drafts, word)
  if rests[from + 1..to].count(began => began is none) <= thresholds.longest_gap {
    return "{Excuse.retired(rests[to - 1] else panic("a long gap takes a rest to excuse it"))}"
  }

  var count = 0
  for draft in drafts[..from + 1] {
    if word.any(form => draft.taught.has(form)) { count = 0 }
    if word.any(form => draft.has(form)) { count += 1 }
  }

  if thresholds.learned is some(enough) and count >= enough { "learned" } else { "reported" }
}

fn model_gaps(drafts: [Draft], lines: [List<Text>], thresholds: Thresholds) -> Set<Text> {
  var words = copy lines, found = Set<Text>()
  for form in forms {
    if not lines.any(line => line.has(form)) { words.push([form]) }
  }

  for word in words {
    has_word = drafts.map(draft => word.any(form => draft.has(form))) + [true]
    for from in 0..drafts.size {
      is_taught = drafts[..from + 1].any(draft => word.any(form => draft.taught.has(form)))
      for to in from + thresholds.longest_gap + 2..has_word.size {
        if is_taught and has_word[from] and has_word[to] and not has_word[from + 1..to].has(true) {
          found.add(
            "{word.sorted()} from {from} to {to}: {model_verdict(drafts, word, from, to, thresholds)}"
          )
        }
      }
    }
  }

  found
}

fn told(finding: Finding) -> Text {
  match finding {
    :premature(early) => "{early.form} in {early.lesson}, taught in {early.taught_later else -1}"
    :gap(gap) => "{gap.word.sorted()} from {gap.stretch.last_seen} to {gap.stretch.until}"
  }
}

test "the findings and their excuses are the model's, each once" (seed: u64) {
  var rng = random.new(seed)
  for _ in 0..5 {
    var drafts = List<Draft>()
    for _ in 0..rng.below(14) { drafts.push(Draft.random(edit rng)) }

    lines = random_lines(edit rng)
    known = some_forms(edit rng, 8)
    (longest, learned) = (rng.below(4), random_learned(edit rng))

    files = drafts.map(draft => "1/x={draft.text()}")
    review = reviewed(
      files,
      list: list_text(lines),
      longest_gap: longest,
      known: known.join(" "),
      learned: learned,
    )
    found = review.findings.map(finding => "{told(finding)}: reported")
      + review.excused.map(each => "{told(each.finding)}: {each.reason}")

    expected = model_premature(drafts, lines, known)
      .union(model_gaps(drafts, lines, Thresholds { longest_gap: longest, learned }))
    expect found.sorted() == expected.keys().sorted()
  }
}

test "the reported and the excused are what there'd be without excuses, each in that order" (
  seed: u64,
) {
  var rng = random.new(seed)
  drafts = List.filled_by(rng.below(14), _ => Draft.random(edit rng))

  (list, longest) = (list_text(random_lines(edit rng)), rng.below(4))

  // The `preview:` and `retire:` lines come first, so that they'd upset the order and the line
  // numbers if they could.
  files = drafts.map(draft => "1/x={draft.text().lines().reversed().join("\n")}")
  review = reviewed(
    files,
    list: list,
    longest_gap: longest,
    known: some_forms(edit rng, 8).join(" "),
    learned: random_learned(edit rng),
  )
  noted = files.map(file => file.replace("preview:", "#").replace("retire:", "#"))
  plain = reviewed(noted, list: list, longest_gap: longest)

  excused = review.excused.map(each => each.finding)
  expect plain.excused.is_empty()
  expect plain.findings.filter(finding => excused.has(finding)) == excused
  expect plain.findings.filter(finding => not excused.has(finding)) == review.findings
  expect reports.word_index(review) == reports.word_index(plain)
  for finding in plain.findings {
    expect wording.finding(review, finding) == wording.finding(plain, finding)
  }
}

// Types each of a text's spaces as one of the parts of emoji, or leaves it.
fn with_emoji_parts(text: Str, edit rng: random.Rng) -> Text {
  spaces = " {samples.emoji_parts}".char_list()
  var typed = ""
  for c in text.chars {
    typed.push_char(if c == ' ' { spaces[rng.below(spaces.size)] } else { c })
  }

  typed
}

test "part of an emoji is read as a space is, in a lesson, a label, the list and the known words" (
  seed: u64,
) {
  var rng = random.new(seed)
  pieces = [
    " ",
    " ",
    " ",
    "a",
    "ᏩᏯ",
    "\u{301}",
    "-",
    ",",
    ":",
    "⭐",
    "\n",
    "\n teach :",
    "\nretire :",
  ]
  texts = List.filled_by(3, _ => List.filled_by(30, _ => pieces[rng.below(pieces.size)]).join(""))
  typed = texts.map(text => with_emoji_parts(text, edit rng))
  expected = reviewed(["1/a={texts[0]}"], list: texts[1], known: texts[2])
  review = reviewed(["1/a={typed[0]}"], list: typed[1], known: typed[2])
  expect review.lessons == expected.lessons and review.known == expected.known
  expect review.list.words == expected.list.words
  expect review.list.bad_entries.map(entry => entry.line)
    == expected.list.bad_entries.map(entry => entry.line)
}
