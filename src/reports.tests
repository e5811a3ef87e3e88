// Follows random curricula from their files to the printed page. The proofs cover the middle of
// that way, so this is for its ends: reading, the order of lessons, and the wording.
import random
import system { FakeDisk }
import ./gaps { Thresholds }
import ./snapshot { Snapshot }

with Fs, Disk, FileInfo, FileControl = FakeDisk.new()

// Any folding, normalizing or trimming would make two of these one.
const spellings: List<Text> = [
  "ama",
  "Ama",
  "\u{e1}ma",
  "a\u{301}ma",
  "ama\u{301}",
  "ama³",
  "ama'",
  "ama’",
  "‘ama",
  "a:ma",
  "a:?ma",
  "a?:ma",
  "a:-?ma",
  "a-\u{ad}ma",
  "a\u{200d}ma",
  "ᎠᎹ",
  "ꭰꮉ",
]

// These are in the order that they're taught, which isn't the order of their bytes.
const units = ["Unit 2", "03 b", "10 a"]
const lesson_names = ["1.txt", "2 b.txt", "10 a.TXT"]

data Line { role: Role, forms: List<Text> }
data Page { path: Text, lines: List<Line> }
data Book { pages: List<Page>, list: List<List<Text>>, forms: List<Text> }

fn pick<T: Copy>(items: [T], edit rng: random.Rng) -> T { items[rng.below(items.size)] }

fn Book.random(edit rng: random.Rng) -> Book {
  var forms = copy spellings
  rng.shuffle(edit forms)
  forms.truncate(5)

  var pages = List<Page>()
  for unit in units {
    for name in lesson_names {
      lines = List.filled_by(rng.below(4), _ => Line {
        role: pick(Role.all, edit rng),
        forms: List.filled_by(rng.below(3), _ => pick(forms, edit rng)),
      })

      pages.push(Page { path: "{unit}/{name}", lines })
    }
  }

  // Both lines have the second form.
  Book { pages, list: [copy forms[..2], copy forms[1..3]].filter(_ => rng.below(3) > 0), forms }
}

const line_ends = ["\n", "\r\n", "\u{b}", "\u{c}", "\u{85}", "\u{2028}", "\u{2029}"]

// Types a line in one of the ways that people do. A note may hold anything.
fn typed(label: Str, forms: [Text], separators: [Str], edit rng: random.Rng) -> Text {
  note = pick(["", " ", " # teach: {spellings.join(", ")}"], edit rng)
  label + forms.join(pick(separators, edit rng)) + note + pick(line_ends, edit rng)
}

table labels(role: Role) -> [Str; 3] {
  :taught    => ["teach: ", "Teach:", "\tTEACH : "]
  :practiced => ["", "“", "Practice: "]
  :reviewed  => ["review: ", "Review:", " REVIEW : "]
}

fn Book.reviewed(self, edit rng: random.Rng) -> Review {
  for page in @pages {
    lines = page.lines.map(line => {
      typed(pick(labels(line.role), edit rng), line.forms, [" ", ", ", "? "], edit rng)
    })

    Fs.files["c/{page.path}"] = concat([pick(["", "\u{feff}"], edit rng), lines.join("")])
  }

  list = @list.map(word => typed("", word, [",", " , ", ",\u{a0}"], edit rng))
  Fs.files["c/word-forms.txt"] = list.join("").into_bytes()
  Review.of(Snapshot.read("c"), Thresholds { longest_gap: 1 })
}

fn Page.has(self, word: [Text], role: Role? = none) -> Bool {
  @lines.any(line => (role else line.role) == line.role and line.forms.any(form => word.has(form)))
}

fn Book.words(self) -> List<List<Text>> {
  @list + @forms.filter(form => not @list.any(word => word.has(form))).map(form => [form])
}

fn Book.premature_lines(self) -> List<Text> {
  var found = List<Text>()
  for form in @forms {
    linked = @words().filter(word => word.has(form)).join([])
    teacher = @pages.find_where(page => page.has(linked, :taught))
    ending = if teacher is some(at) {
      "not taught until \"{@pages[at].path}\""
    } else {
      "never taught"
    }

    for page in @pages[..teacher else @pages.size] {
      at = page.lines.find_where(line => line.forms.has(form)) else continue
      found.push("  {form} in \"{page.path}\", line {at + 1}: {ending}")
    }
  }

  found
}

fn Book.gap_lines(self) -> List<Text> {
  var found = List<Text>()
  for word in @words() {
    teacher = @pages.find_where(page => page.has(word, :taught)) else continue
    var last = "", missed = 0
    for page in @pages[teacher..] {
      if not page.has(word) {
        missed += 1
        continue
      }

      if missed > 1 {
        found.push(
          "  {word.join(" / ")}: missing from {missed} lessons between \"{last}\" and \"{page.path}\""
        )
      }

      (last, missed) = (page.path, 0)
    }

    if missed > 1 {
      found.push("  {word.join(" / ")}: missing from the last {missed} lessons, after \"{last}\"")
    }
  }

  found
}

fn sorted_lines(text: Str) -> List<Text> { text.lines().map(line => copy line).sorted() }

test "the findings are printed as the files spell them, with the right lessons and lines" (
  seed: u64,
) {
  var rng = random.new(seed)
  book = Book.random(edit rng)
  report = scan_report(book.reviewed(edit rng), lists_excused: true, by_word: false)
  parts = report.split_text("\n\n").list().map(part => copy part)
  (early, long) = (book.premature_lines(), book.gap_lines())
  expect parts.size == 3 and parts[0] == "Checked 9 lessons in 3 units."
  expect sorted_lines(parts[1]) == early.sorted() + ["Used before they're taught: {early.size}"]
  expect sorted_lines(parts[2]) == long.sorted() + ["Long gaps in practice: {long.size}"]
}

// Gathers a plain scan's premature lines, as a teacher would by hand.
fn Book.gathered_by_hand(self, printed: [Str]) -> List<Text> {
  var piles = List<List<Str>>()
  for line in printed {
    fitting = piles.find_where(pile => pile.all(other => {
      @words().any(word => word.has(form_in(line)) and word.has(form_in(other)))
        and line.cut_last(':').1 == other.cut_last(':').1
    }))

    if fitting is some(at) { piles[at].push(line) } else { piles.push([line]) }
  }

  piles.map(pile => {
    var forms = List<Str>()
    for line in pile { forms.push_unique(form_in(line)) }
    (place, some(ending)) = pile[0].cut_text(" in ").1?.cut(':') else panic("it's a premature use")
    more = match @pages.count(page => pile.any(line => line.contains(" in \"{page.path}\""))) {
      1 => ""
      2 => ", and 1 more lesson"
      count => ", and {count - 1} more lessons"
    }

    "  {forms.join(" / ")} in {place}{more}:{ending}"
  })
}

fn form_in(line: Str) -> Str { line.trim().cut(' ').0 }

test "a scan by word is a plain scan with its premature lines gathered" (seed: u64) {
  var rng = random.new(seed)
  book = Book.random(edit rng)
  review = book.reviewed(edit rng)
  plain = scan_report(review, lists_excused: true, by_word: false)
  lines = plain.lines()
  end = 3 + book.premature_lines().size
  expected = lines[..3].map(line => copy line)
    + book.gathered_by_hand(lines[3..end])
    + lines[end..].map(line => copy line)
  expect scan_report(review, lists_excused: true, by_word: true) == expected.join("\n") + "\n"
}

test "the index has each word that's used, and just where it's taught, practiced and reviewed" (
  seed: u64,
) {
  var rng = random.new(seed)
  book = Book.random(edit rng)
  var expected: List<Text> = ["Checked 9 lessons in 3 units."]
  for word in book.words().filter(word => book.pages.any(page => page.has(word))) {
    rows = Role.all.map(role => {
      paths = book.pages.filter(page => page.has(word, role)).map(page => "\"{page.path}\"")
      "\n  {role.name}: {if paths.is_empty() { "nowhere" } else { paths.join(", ") }}"
    })

    expected.push(word.join(" / ") + rows.join(""))
  }

  index = word_index(book.reviewed(edit rng))
  expect index.trim_end().split_text("\n\n").list().map(part => copy part).sorted()
    == expected.sorted()
}
