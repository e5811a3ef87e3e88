// Lays out what people read.
import ./gathering { Uses, is_gathered }
import ./history { Cause, History }
import ./lessons { Role }
import ./premature { Premature, is_first_teacher }
import ./review { Finding, Review }
import ./wording

// The files that the watcher keeps up to date.
pub const short_report_file = "report.txt"
pub const findings_file = "findings.txt"
pub const words_file = "words.txt"

table Section | title: Str {
  premature   | "Used before they're taught"
  gaps        | "Long gaps in practice"
}

fn section_of(finding: Finding) -> Section {
  match finding {
    :premature(_) => :premature
    :gap(_) => :gaps
  }
}

type Layout = line_per_finding | line_per_word

table layout_of(section: Section, by_word: Bool) -> Layout {
  :premature | true => :line_per_word
  _          | _    => :line_per_finding
}

// Lists every finding that isn't excused, and the others if asked.
pub fn scan_report(review: Review, lists_excused: Bool, by_word: Bool) -> Text {
  long_report(review, lists_excused, (edit out, section, positions) => {
    _ = add_lines(edit out, "  ", review, positions, layout_of(section, by_word))
  })
}

// Lists what `scan --all` does, with each known cause below its finding.
pub fn findings_with_causes(history: History) -> Text {
  review = history.review
  long_report(review, lists_excused: true, (edit out, _, positions) => {
    for at in positions {
      out.add("  {wording.finding(review, review.findings[at])}\n")
      if history.causes[at] is some(cause) {
        out.add("    since {cause.time}, because {cause.changes}\n")
      }
    }
  })
}

// `add_findings` is given each section, and the positions of its findings.
fn long_report(
  review: Review,
  lists_excused: Bool,
  add_findings: fn(edit Text, Section, [Size]),
) -> Text {
  var out = "{wording.summary(review)}\n"
  add_list(edit out, "Problems", wording.problems(review))
  for section in Section.all {
    positions = positions_in(section, review)
    out.add("\n{section.title}: {positions.size}\n")
    add_findings(edit out, section, positions)
  }

  add_excused_count(edit out, review)
  if lists_excused {
    for each in review.excused { out.add("  {wording.excused(review, each)}\n") }
  }

  add_list(edit out, "Not checked", review.snapshot.left_out.map(name => wording.quoted(name)))
  out
}

fn add_excused_count(edit out: Text, review: Review) {
  if not review.excused.is_empty() { out.add("\nExcused: {review.excused.size}\n") }
}

fn positions_in(section: Section, review: Review) -> List<Size> {
  claim every at: Size {
    result.has(at) == (at < review.findings.size and section_of(review.findings[at]) == section)
  }

  var positions = List<Size>()
  for at, finding in review.findings {
    if section_of(finding) == section { positions.push(at) }
  }

  positions
}

// Adds the lines for these findings, or just the first few. Returns how many findings they tell of.
fn add_lines(
  edit out: Text,
  indent: Str,
  review: Review,
  positions: [Size],
  layout: Layout,
  most: Size? = none,
) -> Int {
  match layout {
    :line_per_finding => {
      shown = positions.first_items(most else positions.size)
      for at in shown {
        out.add("{indent}{wording.finding(review, review.findings[at])}\n")
      }

      shown.size
    }
    :line_per_word => {
      lines = word_lines(review, positions)
      shown = lines.first_items(most else lines.size)
      for line in shown { out.add("{indent}{wording.gathered(review, line)}\n") }
      shown.sum(line => line.size)
    }
  }
}

// Gathers the premature uses that are at these positions among the findings.
fn word_lines(review: Review, positions: [Size]) -> List<Uses> {
  claim every early: Premature {
    is_gathered(result, early)
      == any at in positions { review.findings.get(at) == :premature(early) }
  }

  // A line ends as its first use does, and that ending is true of every use on it.
  claim every line in result {
    every early in line {
      is_first_teacher(review.lessons, review.list.words, early.form, line[0].taught_later)
    }
  }

  // No form is on two lines.
  claim every at, line in result {
    every earlier in 0..at {
      every a in line {
        every b in result[earlier] { a.form != b.form }
      }
    }
  }

  all = positions.filter_map(at => match review.findings[at] {
    :premature(early) => some(early)
    :gap(_) => none
  })

  gathering.gather(all, review.list)
}

// A scan by word leaves out no reported use, and adds none.
pub proof fn lines_have_just_the_reported_uses(review: Review, early: Premature) {
  claim if positions_in(:premature, review) returns all and word_lines(review, all) returns lines {
    is_gathered(lines, early) == review.findings.has(:premature(early))
  }
}

// How many causes each section of the short report has, and how many lines each cause.
const most_shown = 4

// Shows the latest findings, under the changes that caused them.
pub fn short_report(history: History, time: Str, by_word: Bool) -> Text {
  review = history.review
  var out = "{time}. {wording.summary(review)}\n"
  add_list(edit out, "Problems", wording.problems(review), most_shown)
  for section in Section.all {
    add_latest(edit out, section, history, layout_of(section, by_word))
  }

  add_excused_count(edit out, review)
  add_list(
    edit out,
    "Not checked",
    review.snapshot.left_out.map(name => wording.quoted(name)),
    most_shown,
  )
  out
}

fn add_latest(edit out: Text, section: Section, history: History, layout: Layout) {
  positions = positions_in(section, history.review)
  new_count = positions.count(at => history.is_new(history.causes[at]))
  out.add(
    "\n{section.title}: {positions.size}{if new_count > 0 { " ({new_count} new)" } else { "" }}\n"
  )

  var groups = positions.group_by(at => history.causes[at]).entry_list()
  groups.sort_by_int(group => -(group.key?.round else 0))
  for group in groups.first_items(most_shown) {
    heading = match group.key {
      some(cause) if history.is_new(cause) => "New, because {cause.changes}"
      some(cause) => "Since {cause.time}, because {cause.changes}"
      none => "There already, with no known cause"
    }

    out.add("  {heading}:\n")
    shown = add_lines(edit out, "    ", history.review, group.value, layout, most_shown)

    // What's left out is counted in findings, since that's how findings.txt lists it.
    add_rest(edit out, "    ", group.value.size - shown)
  }

  add_rest(
    edit out,
    "  ",
    positions.size - groups.first_items(most_shown).sum(group => group.value.size),
  )
}

// Says where each word is taught, practiced and reviewed.
pub fn word_index(review: Review) -> Text {
  var out = "{wording.summary(review)}\n"
  paths = List.filled_by(review.lessons.size, at => wording.lesson(review, at))
  for word in review.usage.words(review.list) {
    out.add("\n{word.join(" / ")}\n")
    for role in Role.all {
      found = review.usage.lessons_with(word, role).map(at => paths[at][..])
      out.add("  {role.name}: {if found.is_empty() { "nowhere" } else { found.join(", ") }}\n")
    }
  }

  out
}

fn add_list(edit out: Text, title: Str, items: [Text], most: Size? = none) {
  shown = items.first_items(most else items.size)
  if not items.is_empty() { out.add("\n{title}: {items.size}\n") }
  for item in shown { out.add("  {item}\n") }
  add_rest(edit out, "  ", items.size - shown.size)
}

fn add_rest(edit out: Text, indent: Str, count: Int) {
  if count > 0 { out.add("{indent}… and {count} more, in {findings_file}\n") }
}
