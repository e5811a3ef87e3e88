// Finds the word forms in what people write. A form is always a piece of the text, exactly as it
// was typed: nothing is folded to one case or normalized.
import unicode

type CharKind =
  | letter  // makes a word
  | sign    // is part of a word, but isn't one by itself, as a tone number is
  | joiner  // is part of a word only in its middle, as in a:ma or ge:?i
  | hyphen  // is a joiner too, as in o-si-yo, but a run of joiners with two hyphens is a dash
  | other

// The two variation selectors, the keycap and the skin tones. Unicode files them with the accents,
// but they belong to the emoji before them, so they're read as a space is.
pub fn is_emoji_part(c: Char) -> Bool {
  c is '\u{fe0e}' | '\u{fe0f}' | '\u{20e3}' | '\u{1f3fb}'..='\u{1f3ff}'
}

// Returns a label or an entry of the list without the spaces around it.
pub fn trim(text: Str) -> Str {
  unicode.trim_where(text, c => c.is_space() or is_emoji_part(c))
}

fn kind_of(c: Char) -> CharKind {
  if is_emoji_part(c) { return :other }

  // An apostrophe may be a glottal stop. Taking it for a quotation mark would alter the spelling.
  // An editor that curls them types ‘ for one at the start of a word.
  if c is '\'' | '’' | '‘' { return :sign }
  if c is '-' | '\u{2010}' | '\u{2011}' { return :hyphen }
  if c is ':' | '·' | '?' { return :joiner }

  // These are invisible.
  if c is '\u{ad}' | '\u{200c}' | '\u{200d}' | '\u{2060}' { return :joiner }

  match unicode.category(c) {
    :uppercase_letter | :lowercase_letter | :titlecase_letter | :modifier_letter => :letter
    :other_letter | :private_use => :letter
    :nonspacing_mark | :spacing_mark | :enclosing_mark | :modifier_symbol => :sign
    :decimal_number | :letter_number | :other_number => :sign
    else => :other
  }
}

pub fn is_letter_or_sign(c: Char) -> Bool { kind_of(c) is :letter | :sign }

pub fn forms_in(text: Str) -> List<Str> {
  var forms = List<Str>()
  var start: Size = 0, end: Size = 0  // These span the word so far, without joiners at its end.
  var has_letter = false
  var is_after_hyphen = false  // whether there's been one since `end`
  for (at, c) in unicode.char_indices(text) {
    kind = kind_of(c)
    if kind is :letter | :sign {
      if start == end { start = at }
      end = at + c.utf8_size()
      has_letter = has_letter or kind is :letter
      is_after_hyphen = false
    } else if kind is :other or (kind is :hyphen and is_after_hyphen) {
      if has_letter { forms.push(text[start..end]) }
      (start, has_letter) = (end, false)
    } else if kind is :hyphen {
      is_after_hyphen = true
    }
  }

  if has_letter { forms.push(text[start..end]) }
  forms
}

// Returns a file's lines without their notes, which run from a # to the end of the line.
pub fn lines_without_notes(text: Str) -> List<Text> {
  unicode.split_where(text.trim_prefix("\u{feff}").replace("\r\n", "\n"), is_line_end)
    .map(line => copy line.cut('#').0)
}

// The rarer ones come with text that's pasted from a word processor.
fn is_line_end(c: Char) -> Bool {
  c is '\n' | '\r' | '\u{b}' | '\u{c}' | '\u{85}' | '\u{2028}' | '\u{2029}'
}
