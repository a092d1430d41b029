test "each command is read" {
  shot_clock = readings.Reading { ticks: 24, has_minutes: false, has_tenths: false }
  expect parse("layer a sponsor") == Command { layer: "a", action: :build("sponsor") }
  expect parse("clock a down 24") == Command { layer: "a", action: :set_clock(:down, shot_clock) }
  expect parse("clock a up 24") == Command { layer: "a", action: :set_clock(:up, shot_clock) }
  expect parse("start a") == Command { layer: "a", action: :start }
  expect parse("stop a") == Command { layer: "a", action: :stop }
  expect parse("on a") == Command { layer: "a", action: :take_on }
  expect parse("  off   a ") == Command { layer: "a", action: :take_off }
  expect parse("follow a b") == Command { layer: "a", action: :follow("b", hides: false) }
  expect parse("follow a b hide") == Command { layer: "a", action: :follow("b", hides: true) }
  expect parse("follow a hide") == Command { layer: "a", action: :follow("hide", hides: false) }
  expect parse("unfollow a") == Command { layer: "a", action: :unfollow }
  expect parse("reset a") == Command { layer: "a", action: :reset(none) }
  expect parse("reset a 24") == Command { layer: "a", action: :reset(shot_clock) }
  expect parse("tenths a 1") == Command { layer: "a", action: :set_tenths(1) }
  expect parse("tenths a 60") == Command { layer: "a", action: :set_tenths(60) }
  expect parse("tenths a off") == Command { layer: "a", action: :set_tenths(none) }
}

test "text is the rest of the line, and may be empty" {
  expect parse("text a  Málaga  #1 ") == Command { layer: "a", action: :set_text("Málaga  #1") }
  expect parse("text a") == Command { layer: "a", action: :set_text("") }
}

test "blank lines and comments are skipped" {
  expect parse(each("", " \t", "# second half")) is none
}

test "a mistake is named" {
  expect parse(concat(["text a ", [0xff]])) fails Mistake.not_utf8
  expect parse(each("text a b\0c", "text a \u{1b}[2J", "on\ta")) fails Mistake.control_character
  expect parse(each("on", "text", "show a")) fails Mistake.unknown_command
  expect parse(each("layer a", "layer a b c")) fails Mistake.bad_layer
  expect parse(each("clock a 24", "clock a back 24", "clock a up 1:99")) fails Mistake.bad_clock
  expect parse(each("follow a", "follow a b hidden", "follow a b hide c")) fails Mistake.bad_follow
  expect parse(each("reset a 1:5", "reset a 14 now", "reset a down 14")) fails Mistake.bad_reset
  expect parse(each("stop game shot", "unfollow shot game")) fails Mistake.extra_words
}

test "tenths takes only off, or a whole number from 1 to 60" {
  words = each("", "0", "61", "-5", "+5", "5.0", "0:05", "on", "5 x", "off 5", "9".repeat(30))
  expect parse("tenths a {words}") fails Mistake.bad_tenths
}
