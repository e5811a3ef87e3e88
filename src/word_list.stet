// The teachers' list of the forms that belong together. Each line of it is one word.
import unicode
import ./spelling

pub const file_name = "word-forms.txt"

// The forms of one word, in the teachers' order.
pub type Word = List<Text>

// Text between two commas that isn't one form. Guessing at it could link forms by mistake.
pub data BadEntry { line: Int, text: Text }

pub type WordList {
  pub readonly words: List<Word> = [],
  pub readonly bad_entries: List<BadEntry> = [],
  positions: Map<Text, List<Size>> = Map(),  // where in `words` each form is
}
  claim is_index(@positions, @words)
  claim @words.all_distinct(word => word)

spec fn is_index(positions: Map<Text, List<Size>>, words: [Word]) -> Bool {
  (every form, found in positions {
    found.size > 0 and every at in found { at < words.size and words[at].has(form) }
  })
    and every at, word in words {
      every form in word { positions.has(form) and positions[form].has(at) }
    }
}

// Whether the form, spelled just so, is all that stands between two of the line's commas.
pub spec fn is_entry(line: Str, form: Str) -> Bool {
  is_one_form(form) and any piece in line.split(',') { spelling.trim(piece) == form }
}

// Whether the word has the line's forms, and no others.
pub spec fn is_line(word: Word, line: Str) -> Bool {
  every form: Text { word.has(form) == is_entry(line, form) }
}

// Whether these are the words of a list that has these lines.
pub spec fn are_lines(words: [Word], lines: [Text]) -> Bool {
  (every word in words {
    any line in lines { is_line(word, line) }
  })
    and every line in lines {
      is_line([], line) or any word in words { is_line(word, line) }
    }
}

pub fn WordList.parse(text: Str) -> WordList {
  // Each word has exactly the forms of one line, and no line's word is lost.
  claim are_lines(result.words, spelling.lines_without_notes(text))

  var words = List<Word>(), bad_entries = List<BadEntry>(), seen = Set<Word>()
  lines = spelling.lines_without_notes(text)
  for index, line in lines {
    // Each word has come from a line. The proof needs a long search without this.
    invariant every word in words {
      any line_at in 0..index { is_line(word, lines[line_at]) }
    }

    invariant every done in 0..index {
      is_line([], lines[done]) or any word in words { is_line(word, lines[done]) }
    }

    invariant every word in words { seen.has(word.sorted()) }
    invariant every key in seen {
      any word in words { word.sorted() == key }
    }

    word = read_line(line, index + 1, edit bad_entries)
    prove every other in words {
      if other.sorted() == word.sorted() { is_line(other, line) }
    } by {
      prove every form: Text { word.has(form) == word.sorted().has(form) }
    }

    prove if seen.has(word.sorted()) {
      any other in words { is_line(other, line) }
    }

    if word.is_empty() or seen.has(word.sorted()) { continue }
    seen.add(word.sorted())
    words.push(word)
  }

  WordList { positions: index_of(words), words, bad_entries }
}

fn read_line(line: Str, number: Int, edit bad_entries: List<BadEntry>) -> Word {
  claim is_line(result, line)

  var forms = Set<Text>()
  pieces = line.split(',').list()
  for at, piece in pieces {
    invariant every form in forms { is_entry(line, form) }
    invariant every done in 0..at {
      if is_one_form(spelling.trim(pieces[done])) { forms.has(spelling.trim(pieces[done])) }
    }

    entry = spelling.trim(piece)
    if is_one_form(entry) {
      forms.add(entry)
    } else if not entry.is_empty() {
      bad_entries.push(BadEntry { line: number, text: unicode.trim(piece) })
    }
  }

  forms.keys()
}

fn is_one_form(entry: Str) -> Bool { spelling.forms_in(entry) == [entry] }

fn index_of(words: [Word]) -> Map<Text, List<Size>> {
  claim is_index(result, words)

  var positions = Map<Text, List<Size>>()
  for at, word in words {
    for form in word { positions.get_or_insert(form, []).push(at) }
  }

  positions
}

// Returns the positions in `words` of the lines that have the form.
fn WordList.positions_of(self, form: Str) -> [Size] { @positions.get(form) else [] }

// Whether it's one of the list's words, or else a form that's on no line.
pub spec fn is_word(words: [Word], word: Word) -> Bool {
  words.has(word) or (word.size == 1 and every listed in words { not listed.has(word[0]) })
}

// Returns each word that has one of these forms. A form that's on no line is a word by itself.
pub fn WordList.words_with(self, forms: [Text]) -> List<Word> {
  claim every word in result {
    is_word(@words, word) and any form in forms { word.has(form) }
  }

  claim every word: Word {
    if is_word(@words, word) and any form in forms { word.has(form) } { result.has(word) }
  }

  claim result.all_distinct(word => word)

  ids = @ids_of(forms)
  found = ids.keys().map(id => match id {
    :listed(at) => @words[at]
    :alone(form) => [form]
  })

  // These steps make the proof quick.
  prove every at, word in @words {
    if ids.has(:listed(at)) { found.has(word) }
  }

  prove every form in forms {
    if ids.has(:alone(form)) {
      any word in found { word.size == 1 and word[0] == form }
    }
  }

  found
}

type WordId = listed(Size) | alone(Text)

fn WordList.ids_of(self, forms: [Text]) -> Set<WordId> {
  claim every id in result {
    match id {
      :listed(at) => at < @words.size and any form in forms { @words[at].has(form) }
      :alone(form) => forms.has(form) and not @positions.has(form)
    }
  }

  claim every form in forms { has_ids_of(result, @positions, form) }

  var ids = Set<WordId>()
  for index, form in forms {
    invariant every done in 0..index { has_ids_of(ids, @positions, forms[done]) }

    found = @positions_of(form)
    if found.is_empty() { ids.add(:alone(form)) }
    spec earlier = ids
    for step, at in found {
      invariant every id in earlier { ids.has(id) }
      invariant every done in 0..step { ids.has(:listed(found[done])) }

      ids.add(:listed(at))
    }
  }

  ids
}

spec fn has_ids_of(ids: Set<WordId>, positions: Map<Text, List<Size>>, form: Text) -> Bool {
  if positions.has(form) {
    every at in positions[form] { ids.has(:listed(at)) }
  } else {
    ids.has(:alone(form))
  }
}

pub fn WordList.links(self, a: Str, b: Str) -> Bool {
  claim result == (a == b or any word in @words { word.has(a) and word.has(b) })

  a == b or @positions_of(a).any(at => @positions_of(b).has(at))
}

pub spec fn are_linked(words: [Word], a: Text, b: Text) -> Bool {
  a == b or any word in words { word.has(a) and word.has(b) }
}

// Goes through the forms, and keeps each that's linked to all those kept before it.
pub fn WordList.all_linked(self, forms: [Text]) -> List<Text> {
  claim every form in result { forms.has(form) }
  claim forms.size == 0 or result.has(forms[0])
  claim every a in result {
    every b in result { are_linked(@words, a, b) }
  }

  claim every form in forms {
    result.has(form) or any other in result { not are_linked(@words, other, form) }
  }

  // A verb may have thousands of forms, so one stands for all that are on the same lines.
  var kept = List<Text>(), examples = Map<List<Size>, Text>()
  for index, form in forms {
    invariant if index == 0 { kept.size == 0 } else { kept.has(forms[0]) }
    invariant every each in kept { forms.has(each) and examples.has(@positions_of(each)) }
    invariant every lines, example in examples {
      kept.has(example) and @positions_of(example) == lines
    }

    invariant every a in kept {
      every b in kept { are_linked(@words, a, b) }
    }

    invariant every done in 0..index {
      kept.has(forms[done]) or any other in kept { not are_linked(@words, other, forms[done]) }
    }

    if examples.all((_, example) => @links(example, form)) {
      prove every each in kept { are_linked(@words, each, form) } by {
        same_lines_link_alike(self, each, examples[@positions_of(each)], form)
      }

      examples[copy @positions_of(form)] = form
      kept.push(form)
    }
  }

  kept
}

proof fn same_lines_link_alike(list: WordList, a: Text, b: Text, other: Text) {
  require list.positions_of(a) == list.positions_of(b) and are_linked(list.words, a, b)
  require are_linked(list.words, b, other)

  claim are_linked(list.words, a, other)
}

// Whether the form is one of these, or is on one line of the list with one of them.
pub spec fn reaches(words: [Word], forms: Set<Text>, form: Text) -> Bool {
  forms.has(form) or any word in words {
    word.has(form) and any other in word { forms.has(other) }
  }
}

// Returns these forms, and every form that's linked to one of them.
pub fn WordList.reach(self, forms: Set<Text>) -> Set<Text> {
  claim every form: Text { result.has(form) == reaches(@words, forms, form) }

  var reached = Set<Text>()
  found = @words_with(forms.keys())
  for index, word in found {
    invariant every form: Text {
      reached.has(form) == any done in 0..index { found[done].has(form) }
    }

    reached.extend(word)
  }

  prove every form in forms {
    if every word in @words { not word.has(form) } { found.has([form]) }
  }

  reached
}

// Two forms are linked just when one line of the file has both.
// - Cutting the file into lines, and telling whether an entry is one form, are only tested.
pub proof fn only_a_line_links(text: Str, a: Str, b: Str) {
  require a != b

  claim if WordList.parse(text) returns list {
    list.links(a, b)
      == any line in spelling.lines_without_notes(text) { is_entry(line, a) and is_entry(line, b) }
  }
}
