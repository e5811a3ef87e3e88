// The teachers' list of the forms that belong together. Each line of it is one word.
import unicode
import ./spelling

pub const file_name = "word-forms.txt"

// The forms of one word, in the teachers' order.
pub type Word = List<Text>

// Text between two commas that isn't one form. Guessing at it could link forms by mistake.
pub data BadEntry { line: Int, text: Text }

pub type WordList {
  pub readonly words: List<Word> = [],
  pub readonly bad_entries: List<BadEntry> = [],
  positions: Map<Text, List<Size>> = Map(),  // where in `words` each form is
}

pub fn WordList.parse(text: Str) -> WordList {
  var list = WordList {}
  var seen = Set<Word>()
  for index, line in spelling.lines_without_notes(text) {
    var forms = Set<Text>()
    for piece in line.split(',') {
      entry = unicode.trim(piece)
      if spelling.forms_in(entry) == [entry] {
        forms.add(entry)
      } else if not entry.is_empty() {
        list.bad_entries.push(BadEntry { line: index + 1, text: entry })
      }
    }

    word = forms.keys()
    if word.is_empty() or seen.has(word.sorted()) { continue }
    seen.add(word.sorted())
    for form in word { list.positions.get_or_insert(form, []).push(list.words.size) }
    list.words.push(word)
  }

  list
}

// Returns the positions in `words` of the lines that have the form.
fn WordList.positions_of(self, form: Str) -> [Size] { @positions.get(form) else [] }

// Returns each word that has one of these forms. A form that's on no line is a word by itself.
pub fn WordList.words_with(self, forms: [Text]) -> List<Word> {
  var found = List<Word>(), seen = Set<Size>()
  for form in forms {
    if @positions_of(form).is_empty() { found.push([form]) }
    for at in @positions_of(form) {
      if seen.has(at) { continue }
      seen.add(at)
      found.push(@words[at])
    }
  }

  found
}

pub fn WordList.links(self, a: Str, b: Str) -> Bool {
  a == b or @positions_of(a).any(at => @positions_of(b).has(at))
}
