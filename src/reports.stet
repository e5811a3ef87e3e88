// Lays out what people read.
import ./lessons { Role }
import ./review { Finding, Review }
import ./wording

table Section | title: Str {
  premature   | "Used before they're taught"
  gaps        | "Long gaps in practice"
}

fn section_of(finding: Finding) -> Section {
  match finding {
    :premature(_) => :premature
    :gap(_) => :gaps
  }
}

pub fn all_findings(review: Review) -> Text {
  var out = "{wording.summary(review)}\n"
  add_list(edit out, "Problems", wording.problems(review))
  for section in Section.all {
    out.add("\n{section.title}: {review.findings.count(each => section_of(each) == section)}\n")
    for finding in review.findings {
      if section_of(finding) == section { out.add("  {wording.finding(review, finding)}\n") }
    }
  }

  add_list(edit out, "Not checked", review.snapshot.left_out.map(name => wording.path(name)))
  out
}

// Says where each word is taught, practiced and reviewed.
pub fn word_index(review: Review) -> Text {
  var out = "{wording.summary(review)}\n"
  paths = List.filled_by(review.lessons.size, at => wording.lesson(review, at))
  for word in review.usage.words(review.list) {
    out.add("\n{word.join(" / ")}\n")
    for role in Role.all {
      found = review.usage.lessons_with(word, role).map(at => paths[at][..])
      out.add("  {role.name}: {if found.is_empty() { "nowhere" } else { found.join(", ") }}\n")
    }
  }

  out
}

fn add_list(edit out: Text, title: Str, items: [Text]) {
  if not items.is_empty() { out.add("\n{title}: {items.size}\n") }
  for item in items { out.add("  {item}\n") }
}
