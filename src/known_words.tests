test "it's split into forms as a story is, without its notes" {
  text = "\u{feff}Meli, ge:?i--ama # wado\u{2028}Review: \"o-si-yo!\" 12\r\nMeli"
  expect parse(text).keys() == ["Meli", "ge:?i", "ama", "Review", "o-si-yo"]
}
