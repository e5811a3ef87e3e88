// The names, English and words from home that the children know without being taught.
import ./spelling

pub const file_name = "known-words.txt"

pub fn parse(text: Str) -> Set<Text> {
  var forms = Set<Text>()
  for line in spelling.lines_without_notes(text) {
    for form in spelling.forms_in(line) { forms.add(form) }
  }

  forms
}
