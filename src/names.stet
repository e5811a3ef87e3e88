// What the names of files and folders say: which are units and lessons, and in what order.
import unicode
import ./spelling

// These are the drafts, locks and backups that editors and file managers keep for themselves.
pub fn is_hidden(name: Str) -> Bool {
  name.starts_with(".")
    or name.starts_with("~")
    or name.ends_with("~")
    or (name.starts_with("#") and name.ends_with("#"))
}

pub fn is_text_file(name: Str) -> Bool { name.lower_ascii().ends_with(".txt") }

// A unit's number begins its name, or follows one word, as in "3 Animals" or "Unit 3". Returns the
// name from the number on, or none if it isn't a unit's.
fn from_number(name: Str) -> Str? {
  (word, rest) = unicode.split_prefix_where(name, c => {
    (spelling.is_letter_or_sign(c) or spelling.is_emoji_part(c)) and not c.is_digit()
  })

  if not word.is_empty() and spelling.forms_in(word).is_empty() { return none }
  numbered = unicode.split_prefix_where(rest, c => c.is_space() or c is '-' | '_').1
  if (try numbered.get(0)).is_digit() { numbered } else { none }
}

pub fn is_unit(name: Str) -> Bool { from_number(name) is not none }

// Returns a unit's whole number, such as 3, 3b or 3.1, in a form that can be compared.
pub fn unit_number(name: Str) -> Piece? { cut_number(try from_number(name)).0 }

// A run of digits or of other characters. Digits come first, and a longer run is larger, so a
// number can have any size.
type Run = (Bool, Int, Text)

// The runs of one whole number, or else the text between two numbers.
pub type Piece = List<Run>

// The name itself comes last, so that no two names tie.
pub type SortKey = (List<Piece>, Text)

pub fn unit_key(name: Str) -> SortKey { (pieces(from_number(name) else name), name) }

pub fn lesson_key(name: Str) -> SortKey { (pieces(name.cut_last('.').0), name) }

fn pieces(name: Str) -> List<Piece> {
  var all = List<Piece>(), rest = name
  while not rest.is_empty() {
    (number, after_number) = cut_number(rest)
    (text, after_text) = unicode.split_prefix_where(after_number, c => c is not '0'..='9')
    if not number.is_empty() { all.push(number) }
    if not text.is_empty() { all.push([text_run(text)]) }
    rest = after_text
  }

  all
}

// Returns the number that the text begins with, if any, and the rest. Letters that touch a number
// are part of it, as in 3b, and so is a dot that has a digit after it.
fn cut_number(text: Str) -> (Piece, Str) {
  var number = Piece(), rest = text
  loop {
    next = if number.is_empty() { rest } else { rest.trim_prefix(".") }
    (digits, after_digits) = unicode.split_prefix_where(next, c => c is '0'..='9')
    if digits.is_empty() { return (number, rest) }
    value = unicode.split_prefix_where(digits, c => c == '0').1
    number.push((false, value.size, value))

    (letters, after_letters) = unicode.split_prefix_where(after_digits, c => unicode.is_letter(c))
    if not letters.is_empty() { number.push(text_run(letters)) }
    rest = after_letters
  }
}

fn text_run(text: Str) -> Run { (true, 0, text.lower_ascii().replace("_", " ")) }
