test is_unit {
  "3"                 => true
  "03 Animals"        => true
  "Unit 3"            => true
  "ᎠᏕᎶᏆᏍᏗ-3"          => true
  "Drafts"            => false
  "Copy of 3 Animals" => false
  ""                  => false
}

test "a unit's number is the same however it's padded" {
  expect unit_number("Unit 03 Animals") == unit_number("3-Plants")
  expect unit_number("3 Animals") != unit_number(each("3b Animals", "3.1 Animals", "30 Animals"))
}

test "units are in the order of their numbers" {
  units = ["0", "Unit 1", "02 b", "2 c", "2b", "unit_9", "10", "99999999999999999999999"]
  expect units.reversed().sorted_by(name => unit_key(name)) == units
}

test "lessons are in the order of their names, with numbers by value" {
  lessons = ["01", "1", "1_a", "1.2", "1.10", "2 b", "10 a", "bear 2", "Bear 10", "ᎠᎹ"].map(
    name => "{name}.txt"
  )
  expect lessons.reversed().sorted_by(name => lesson_key(name)) == lessons
}

test "numbers sort by value" (a: u64, b: u64) {
  expect (lesson_key("{a} x.txt") < lesson_key("{b} x.txt")) == (a < b)
}

test is_hidden {
  ".1 a.txt.swp" => true
  "~$1 a.txt"    => true
  "1 a.txt~"     => true
  "#1 a.txt#"    => true
  "#1 a.txt"     => false
}
