import random
import ./samples { emoji_parts }

fn found(text: Str) -> Text { forms_in(text).join("|") }

test found {
  ""                      => ""
  "ᎣᏏᏲ, ᏩᏯ! “ᏙᎯᏧ?”"       => "ᎣᏏᏲ|ᏩᏯ|ᏙᎯᏧ"
  "Osiyo osiyo Ꮳꮃꭹ"       => "Osiyo|osiyo|Ꮳꮃꭹ"
  "o-si-yo a:ma a?da"     => "o-si-yo|a:ma|a?da"
  "ᏩᏯ: -ama- waya--gitli" => "ᏩᏯ|ama|waya|gitli"
  "a'da ama’ aʔda"        => "a'da|ama’|aʔda"
  "ʔaːmaː ːʔaʔː"          => "ʔaːmaː|ːʔaʔː"
  "a²³ma³ a3ma"           => "a²³ma³|a3ma"
  "1. 12:30 ' …"          => ""
  "ᏩᏯ\u{a0}ᎩᏟ\u{200b}ᎠᎹ"  => "ᏩᏯ|ᎩᏟ|ᎠᎹ"
  "a\u{301}ma \u{e1}ma"   => "a\u{301}ma|\u{e1}ma"
}

test "every letter of a text is in its forms, unaltered and in order" (text: Text) {
  letters = text.char_list().filter(c => unicode.is_letter(c))
  expect found(text).char_list().filter(c => unicode.is_letter(c)) == letters
  expect forms_in(text).all(form => text.contains(form) and found(form) == form)
}

test "lines end in any system's way, and lose their notes" {
  expect lines_without_notes("\u{feff}a\r\nb # c\rd\n#e").join("|") == "a|b |d|"
}

// What README.md says of each character under "Signs in and around a word", and NOTES.md under
// "Words". It's written out here so that it doesn't come from `kind_of`.
const some_letters = "aAeáʔʼᏩᏯꮹᏸ"
const marks = "\u{301}\u{323}3²˥´'’‘"
const hyphens = "-\u{2010}\u{2011}"
const joiners = "{hyphens}:·?\u{ad}\u{200c}\u{200d}\u{2060}"
const separators = " \t\u{a0}\u{200b},.!;\"“”()/—…⭐{emoji_parts}"

fn is_in(set: Str, c: Char?) -> Bool { c is some(char) and set.char_list().has(char) }

fn text_of(chars: [Char]) -> Text { chars.map(c => "{c}").join("") }

// Blanks out whatever isn't part of a word, and keeps the pieces that have a letter.
fn model_forms(chars: [Char]) -> List<Text> {
  solid = some_letters + marks
  kept = List.filled_by(chars.size, at => {
    // These are the characters on each side of a joiner's whole run.
    before = chars[..at].find_last_where(c => not is_in(joiners, c)) else -1
    after = at + (chars[at..].find_where(c => not is_in(joiners, c)) else chars.size - at)
    is_dash = chars[before + 1..after].count(c => is_in(hyphens, c)) >= 2
    is_inside = is_in(solid, chars.get(before)) and is_in(solid, chars.get(after)) and not is_dash
    if is_in(solid, chars[at]) or (is_in(joiners, chars[at]) and is_inside) {
      chars[at]
    } else {
      ' '
    }
  })

  text_of(kept)
    .split(' ')
    .map(piece => copy piece)
    .filter(piece => piece.char_list().any(c => is_in(some_letters, c)))
}

// Calls `check` with every text of up to `longest` of these characters.
fn each_text(alphabet: Str, longest: Int, check: fn([Char])) {
  choices = alphabet.char_list()
  for size in 0..=longest {
    for number in 0..choices.size.pow(size) {
      check(List.filled_by(size, at => choices[number / choices.size.pow(at) % choices.size]))
    }
  }
}

test "every short arrangement of letters, marks, joiners and spaces splits as the model does" {
  each_text("Ꮹ\u{301}-: ", 6, chars => {
    expect found(text_of(chars)) == model_forms(chars).join("|")
  })
}

test "any mix of characters splits as the model does" (seed: u64) {
  var rng = random.new(seed)
  sets = [some_letters, some_letters, marks, joiners, separators].map(set => set.char_list())
  chars = List.filled_by(rng.below(40), _ => {
    set = sets[rng.below(sets.size)]
    set[rng.below(set.size)]
  })

  expect found(text_of(chars)) == model_forms(chars).join("|")
}

test "any run of joiners is spelling inside a word unless it's a dash, and punctuation at its edges" {
  each_text(joiners, 3, chars => {
    run = text_of(chars)
    word = "ge{run}i{run}Ꭲ"
    is_dash = chars.count(c => is_in(hyphens, c)) >= 2
    expect found("{run}{word}{run} {word}")
      == if is_dash { "ge|i|Ꭲ|ge|i|Ꭲ" } else { "{word}|{word}" }
  })
}

fn chars_from(first: u32, last: u32) -> List<Char> {
  List.filled_by(last - first + 1, at => Char.of(first + u32(at)) else panic("it's a character"))
}

test "no accent, tone number or apostrophe is dropped from either edge of a form" {
  accents = chars_from(0x300, 0x36f) + chars_from(0x1dc0, 0x1dff)
  tones = chars_from(0x2e5, 0x2e9) + "0123456789⁰¹²³⁴⁵⁶⁷⁸⁹₀₁₂₃₄₅₆₇₈₉".char_list()
  for mark in marks.char_list() + accents + tones {
    for form in ["{mark}ama", "ama{mark}", "a{mark}ma", "{mark}{mark}Ꮉ{mark}{mark}"] {
      expect found(form) == form and found("“{form}”, {form}? -{form}-") == "{form}|{form}|{form}"
    }

    expect found("{mark}") == ""
  }
}

test "of all Unicode's marks and modifiers, just the eight parts of emoji aren't part of a word" {
  for c in chars_from(0, 0xd7ff) + chars_from(0xe000, 0x1ffff) + chars_from(0xe0000, 0xe0fff) {
    if unicode.category(c) is :nonspacing_mark | :spacing_mark | :enclosing_mark
        | :modifier_symbol {
      text = "{c}a{c}ma{c}"
      expect found(text) == if is_in(emoji_parts, c) { "a|ma" } else { text }
    }
  }
}

test "every letter of the syllabary is a form by itself" {
  for c in chars_from(0x13a0, 0x13f5) + chars_from(0x13f8, 0x13fd) + chars_from(0xab70, 0xabbf) {
    expect found("{c}") == "{c}"
  }
}

test "every short text is cut into lines and notes as a plain reader would cut it" {
  each_text("a#\r\n", 6, chars => {
    var lines: List<Text> = [""], is_note = false
    for at, c in chars {
      if c == '\n' and chars.get(at - 1) == '\r' { continue }
      if c is '\r' | '\n' {
        lines.push("")
        is_note = false
      } else if c == '#' {
        is_note = true
      } else if not is_note {
        lines[lines.size - 1].push_char(c)
      }
    }

    expect lines_without_notes(text_of(chars)) == lines
  })
}

test "a line ends at each of Unicode's line and page breaks, and at no other character" {
  for c in chars_from(0, 0xd7ff) + chars_from(0xe000, 0xffff) {
    is_break = match unicode.category(c) {
      :line_separator | :paragraph_separator => true
      :control => c.is_space() and c != '\t'
      else => false
    }

    expect lines_without_notes("a#{c}b").join("|") == if is_break { "a|b" } else { "a" }
  }
}
