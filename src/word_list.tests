test "forms are linked by a line of the list, and by nothing else" {
  list = WordList.parse("ᏩᏯ, ᎠᏂᏩᏯ , waya  # wolf, wolves\n\nᎩᏟ,gitli,\n")
  expect list.words == [["ᏩᏯ", "ᎠᏂᏩᏯ", "waya"], ["ᎩᏟ", "gitli"]] and list.bad_entries.is_empty()
  expect list.links("waya", "ᎠᏂᏩᏯ") and list.links("unlisted", "unlisted")
  expect not list.links("ᏩᏯ", each("ᎩᏟ", "Waya", "wolves", "ꮹꮿ"))
}

test "a form on two lines doesn't join them" {
  list = WordList.parse("ᎠᎹ, ama\nᎠᎹ, a:ma")
  expect list.links("ᎠᎹ", "ama") and list.links("ᎠᎹ", "a:ma")
  expect not list.links("ama", "a:ma")
}

test "an entry that isn't one form links nothing" {
  list = WordList.parse("ᏩᏯ\nᎣᏍᏓ ᏑᎾᎴᎢ, osda, (osi)")
  expect list.words == [["ᏩᏯ"], ["osda"]]
  expect list.bad_entries
    == [BadEntry { line: 2, text: "ᎣᏍᏓ ᏑᎾᎴᎢ" }, BadEntry { line: 2, text: "(osi)" }]
}

test "part of an emoji is trimmed from an entry, but one that's reported is shown as it was typed" {
  list = WordList.parse("\u{fe0f}ᏩᏯ, waya\u{fe0f} , \u{fe0f}, wahya ❤\u{fe0f} ")
  expect list.words == [["ᏩᏯ", "waya"]]
  expect list.bad_entries == [BadEntry { line: 1, text: "wahya ❤\u{fe0f}" }]
}

test "a repeated form or line counts once" {
  expect WordList.parse("a, b, a\nb, a").words == [["a", "b"]]
}

type Form = a | b | c | d

test "two forms are linked just when a line has both" (lines: List<List<Form>>, x: Form, y: Form) {
  list = WordList.parse(lines.map(line => line.map(form => form.name).join(", ")).join("\n"))
  expect list.links(x.name, y.name) == (x == y or lines.any(line => line.has(x) and line.has(y)))
}
