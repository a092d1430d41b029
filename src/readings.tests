test "each form of reading has its value" {
  for (text, ticks) in [("24", 24), ("90", 90), ("4.9", 49), ("12:00", 720), ("0:45.3", 453)] {
    reading = parse(text) else panic("it's a reading")
    expect reading.ticks == ticks
    expect reading.text() == text
  }
}

test "minutes go on past the hour" {
  expect Reading { ticks: 7265, has_minutes: true, has_tenths: false }.text() == "121:05"
}

test "anything else is refused" {
  text = each("", "-1", "+1", "1:5", "1:60", "1:005", ":30", "1:", "1.", ".5", "1.25", "1:00:00")
  expect parse(text) is none
}

test "a number too large to count from is refused" {
  expect parse(each("9223372036854775807:00.0", "99999999999999999999")) is none
}

test "a reading's text says exactly what it holds" (
  ticks: Size,
  has_minutes: Bool,
  has_tenths: Bool,
) {
  reading = Reading { ticks, has_minutes, has_tenths }
  expect parse(reading.text()) == reading
}
