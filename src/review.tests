// Compares the findings with those of a slow model, which is written from the rules in NOTES.md.
import random
import ./samples { Draft, forms, list_text, random_lines, reviewed, some_forms }

fn Draft.has(self, form: Str) -> Bool {
  @taught.has(form) or @practiced.has(form) or @reviewed.has(form)
}

fn reaches(entries: [Text], lines: [List<Text>], form: Str) -> Bool {
  entries.any(entry => entry == form or lines.any(line => line.has(entry) and line.has(form)))
}

fn model_premature(drafts: [Draft], lines: [List<Text>], known: [Text]) -> Set<Text> {
  var found = Set<Text>()
  for at, draft in drafts {
    for form in forms {
      teacher = drafts.find_where(each => reaches(each.taught, lines, form))
      verdict = if reaches(known, lines, form) {
        "known"
      } else if reaches(draft.previewed, lines, form) {
        "previewed"
      } else {
        "reported"
      }

      if draft.has(form) and (teacher else drafts.size) > at {
        found.add("{form} in {at}, taught in {teacher else -1}: {verdict}")
      }
    }
  }

  found
}

fn model_gaps(drafts: [Draft], lines: [List<Text>], longest: Int) -> Set<Text> {
  var words = copy lines, found = Set<Text>()
  for form in forms {
    if not lines.any(line => line.has(form)) { words.push([form]) }
  }

  for word in words {
    has_word = drafts.map(draft => word.any(form => draft.has(form))) + [true]
    for from in 0..drafts.size {
      is_taught = drafts[..from + 1].any(draft => word.any(form => draft.taught.has(form)))
      for to in from + longest + 2..has_word.size {
        if is_taught and has_word[from] and has_word[to] and not has_word[from + 1..to].has(true) {
          found.add("{word.sorted()} from {from} to {to}: reported")
        }
      }
    }
  }

  found
}

fn told(finding: Finding) -> Text {
  match finding {
    :premature(early) => "{early.form} in {early.lesson}, taught in {early.taught_later else -1}"
    :gap(gap) => "{gap.word.sorted()} from {gap.stretch.after} to {gap.stretch.until}"
  }
}

test "the findings and their excuses are the model's, each once" (seed: u64) {
  var rng = random.new(seed)
  for _ in 0..5 {
    var drafts = List<Draft>()
    for _ in 0..rng.below(14) { drafts.push(Draft.random(edit rng)) }
    lines = random_lines(edit rng)
    known = some_forms(edit rng, 8)
    longest = rng.below(4)

    files = drafts.map(draft => "1/x={draft.text()}")
    review = reviewed(files.map(file => file[..]), list_text(lines), longest, known.join(" "))
    found = review.findings.map(finding => "{told(finding)}: reported")
      + review.excused.map(each => "{told(each.finding)}: {each.reason}")

    expected = model_premature(drafts, lines, known).union(model_gaps(drafts, lines, longest))
    expect found.sorted() == expected.keys().sorted()
  }
}
