test "text is as wide as its letters" {
  expect Style.plain.width("") == 0
  expect Style.plain.width("iiii") == 666
  expect Style.plain.width("WWWW") == 2832
  expect Style.strong.width("iiii") == 834
}

test "an accent takes no room, however it's typed" {
  expect Style.plain.width("Café") == Style.plain.width("Cafe")
  expect Style.plain.width("Cafe\u{301}") == Style.plain.width("Cafe")
}

test "wide scripts get their room" {
  expect Style.plain.width("設計") == 1500
  expect Style.plain.width("한글") == 1500
  expect Style.plain.width("🚀") >= 930
}

test "a long text is cut between symbols" {
  expect Style.plain.shortened("設計設計", 3000) == "設計設計"
  expect Style.plain.shortened("設計設計", 2999) == "設計…"
}

test "a shortened text fits" (style: Style, text: Text, spare: u16) {
  room = style.width("…") + spare
  expect style.width(style.shortened(text, room)) <= room
}
