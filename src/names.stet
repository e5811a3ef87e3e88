// What the names of files and folders say: which are units and lessons, and in what order.
import unicode

// These are the drafts, locks and backups that editors and file managers keep for themselves.
pub fn is_hidden(name: Str) -> Bool {
  name.starts_with(".")
    or name.starts_with("~")
    or name.ends_with("~")
    or (name.starts_with("#") and name.ends_with("#"))
}

pub fn is_text_file(name: Str) -> Bool { name.lower_ascii().ends_with(".txt") }

// A unit's number begins its name, or follows one word, as in "3 Animals" or "Unit 3". Returns the
// name from the number on, or none if it isn't a unit's.
fn from_number(name: Str) -> Str? {
  rest = unicode.split_prefix_where(name, c => unicode.is_letter(c)).1
  numbered = unicode.split_prefix_where(rest, c => c is ' ' | '-' | '_').1
  if (try numbered.get(0)).is_digit() { numbered } else { none }
}

pub fn is_unit(name: Str) -> Bool { from_number(name) is not none }

// Returns a unit's whole number, such as 3, 3b or 3.1, without leading zeros.
pub fn unit_number(name: Str) -> Str? {
  number = unicode.split_prefix_where(try from_number(name), c => c is not ' ' | '-' | '_').0
  unicode.split_prefix_where(number, c => c == '0').1
}

// A run of digits or of other characters. Numbers come first, and a longer one is larger, so they
// can have any size.
type Piece = (Bool, Int, Text)

// The name itself comes last, so that no two names tie.
pub type SortKey = (List<Piece>, Text)

pub fn unit_key(name: Str) -> SortKey { (pieces(from_number(name) else name), name) }

pub fn lesson_key(name: Str) -> SortKey { (pieces(name.cut_last('.').0), name) }

fn pieces(name: Str) -> List<Piece> {
  var all = List<Piece>(), rest = name
  while not rest.is_empty() {
    (digits, after_digits) = unicode.split_prefix_where(rest, c => c is '0'..='9')
    (text, after_text) = unicode.split_prefix_where(after_digits, c => c is not '0'..='9')
    number = unicode.split_prefix_where(digits, c => c == '0').1
    if not digits.is_empty() { all.push((false, number.size, number)) }
    if not text.is_empty() { all.push((true, 0, text.lower_ascii().replace("_", " "))) }
    rest = after_text
  }

  all
}
