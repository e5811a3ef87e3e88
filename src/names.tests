import ./samples { emoji_parts }
import ./spelling

test is_unit {
  "3"                 => true
  "03 Animals"        => true
  "Unit 3"            => true
  "ᎠᏕᎶᏆᏍᏗ-3"          => true
  "Ade'lo 3"          => true
  "Ama\u{301} 3"      => true
  "Unit\u{a0}3"       => true
  "'90s songs"        => false
  "ge:i 3"            => false
  "ge:?i 3"           => false
  "Drafts"            => false
  "Copy of 3 Animals" => false
  ""                  => false
}

test "whatever a lesson keeps whole at the edges of a word may be in a unit's word too" {
  for code in 0..0x3000 {
    c = Char.of(u32(code)) else panic("it's a character")
    if c.is_space() { expect unit_number("Unit{c}3") == unit_number("3") }
    word = "{c}Ꮉ{c}"
    if spelling.forms_in(word) == [word[..]] and not c.is_digit() {
      expect unit_number("{word} 3") == unit_number("3")
    }
  }
}

test "part of an emoji in a unit's word doesn't leave the unit unchecked" {
  for c in emoji_parts.chars { expect unit_number("{c}Un{c}it{c} 3") == unit_number("3") }
}

test "a unit's number is the same however it's padded" {
  expect unit_number("Unit 03 Animals") == unit_number("3-Plants")
  expect unit_number("3 Animals") != unit_number(each("3b Animals", "3.1 Animals", "30 Animals"))
}

test "units are in the order of their numbers" {
  units = ["0", "Unit 1", "02 b", "2 c", "2b", "unit_9", "10", "99999999999999999999999"]
  expect units.reversed().sorted_by(name => unit_key(name)) == units
}

test "lessons are in the order of their names, with numbers by value" {
  lessons = ["01", "1", "1_a", "1.2", "1.10", "2 b", "10 a", "bear 2", "Bear 10", "ᎠᎹ"].map(
    name => "{name}.txt"
  )
  expect lessons.reversed().sorted_by(name => lesson_key(name)) == lessons
}

test "numbers sort by value" (a: u64, b: u64) {
  expect (lesson_key("{a} x.txt") < lesson_key("{b} x.txt")) == (a < b)
}

// These are in order.
const numbers = ["1", "1.1", "1.2", "1.2.1", "1.10", "1a", "1a.2", "1b", "1bb", "2", "10"]

// These are the ways that people go on from a number to a title.
const separators = [" ", ". ", ".", ": ", ") ", "-", "_", "—", "\u{a0}"]

fn titled(number: Str) -> List<Text> {
  ["{number}", "0{number}"] + separators.map(separator => "{number}{separator}wolf")
}

test "a name's number alone decides its place, however the name goes on" {
  for at in 1..numbers.size {
    for first in titled(numbers[at - 1]) {
      for second in titled(numbers[at]) {
        expect unit_key(first) < unit_key("Unit {second}")
        expect lesson_key("{first}.txt") < lesson_key("{second}.txt")
        expect lesson_key("Lesson {first}.txt") < lesson_key("Lesson {second}.txt")
      }
    }
  }
}

test "two units have the same number just when they're numbered alike, whatever their titles" {
  for number in numbers {
    for other in numbers {
      for name in titled(other) {
        expect (unit_number("Unit {number}") == unit_number(name)) == (number == other)
      }
    }
  }
}

test is_hidden {
  ".1 a.txt.swp" => true
  "~$1 a.txt"    => true
  "1 a.txt~"     => true
  "#1 a.txt#"    => true
  "#1 a.txt"     => false
}
