fn found(text: Str) -> Text { forms_in(text).join("|") }

test found {
  ""                      => ""
  "ᎣᏏᏲ, ᏩᏯ! “ᏙᎯᏧ?”"       => "ᎣᏏᏲ|ᏩᏯ|ᏙᎯᏧ"
  "Osiyo osiyo Ꮳꮃꭹ"       => "Osiyo|osiyo|Ꮳꮃꭹ"
  "o-si-yo a:ma a?da"     => "o-si-yo|a:ma|a?da"
  "ᏩᏯ: -ama- waya--gitli" => "ᏩᏯ|ama|waya|gitli"
  "a'da ama’ aʔda"        => "a'da|ama’|aʔda"
  "a²³ma³ a3ma"           => "a²³ma³|a3ma"
  "1. 12:30 ' …"          => ""
  "ᏩᏯ\u{a0}ᎩᏟ\u{200b}ᎠᎹ"  => "ᏩᏯ|ᎩᏟ|ᎠᎹ"
  "a\u{301}ma \u{e1}ma"   => "a\u{301}ma|\u{e1}ma"
}

test "every letter of a text is in its forms, unaltered and in order" (text: Text) {
  letters = text.char_list().filter(c => unicode.is_letter(c))
  expect found(text).char_list().filter(c => unicode.is_letter(c)) == letters
  expect forms_in(text).all(form => text.contains(form) and found(form) == form)
}

test "lines end in any system's way, and lose their notes" {
  expect lines_without_notes("\u{feff}a\r\nb # c\rd\n#e").join("|") == "a|b |d|"
}
