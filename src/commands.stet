// The operator's commands and the clocks' cues, one to a line.

import ./clocks { Direction, TenthsLimit }
import ./readings { Preset }

pub data Command { layer: Text, action: Action }

pub type Action =
  | build(template: Text)
  | set_text(Text)
  | set_clock(Direction, Preset)
  | start
  | stop
  | take_on
  | take_off
  | follow(leader: Text, hides: Bool)
  | unfollow
  | reset(Preset?)
  | set_tenths(TenthsLimit?)

pub table Mistake   | message: LogLine {
  not_utf8          | "the line isn't UTF-8"
  control_character | "the line has a control character"
  unknown_command   | "expected layer, text, clock, start, stop, on, off, follow, unfollow, reset or tenths, and a layer's name"
  bad_layer         | "expected layer NAME TEMPLATE"
  bad_clock         | "expected clock LAYER up|down TIME, with a time like 12:00, 24 or 4.9"
  bad_follow        | "expected follow LAYER LEADER or follow LAYER LEADER hide"
  bad_reset         | "expected reset LAYER or reset LAYER TIME, with a time like 2:00, 14 or 4.9"
  bad_tenths        | "expected tenths LAYER SECONDS, with a whole number from 1 to 60, or tenths LAYER off"
  extra_words       | "expected nothing after the layer's name"
}

// Returns none for a blank line or a comment.
pub fn parse(bytes: [u8]) -> Command? {
  claim never panics

  // C can't take a zero byte, so a layer that had one would keep the whole picture off air.
  claim if succeeds and result is some(command) {
    not command.layer.has(0) and match command.action {
      :build(text) | :set_text(text) => not text.has(0)
      else => true
    }
  }

  trimmed = bytes.trim()
  if trimmed.is_empty() or trimmed.starts_with("#") { return none }
  line = trimmed.utf8() else fail Mistake.not_utf8
  for character in line.chars {
    if character.is_unsafe_to_print() { fail Mistake.control_character }
  }

  (verb, after_verb) = next_word(line)
  (layer, rest) = next_word(after_verb)
  if layer.is_empty() { fail Mistake.unknown_command }
  Command { layer, action: parse_action(verb, rest) }
}

fn next_word(text: Str) -> (Str, Str) {
  claim if not text.has(0) { not result.0.has(0) and not result.1.has(0) }

  (word, rest) = text.cut(' ')
  (word, (rest else "").trim_start())
}

fn parse_action(verb: Str, rest: Str) -> Action {
  claim if succeeds and not rest.has(0) and result is :build(text) | :set_text(text) {
    not text.has(0)
  }

  words = rest.words().list()
  match verb {
    "layer" => {
      [template] = words else fail Mistake.bad_layer
      :build(template)
    }
    "text" => :set_text(rest)
    "clock" => {
      [way, time] = words else fail Mistake.bad_clock
      direction = Direction.from_name(way) else fail Mistake.bad_clock
      :set_clock(direction, readings.parse(time) else fail Mistake.bad_clock)
    }
    "follow" => match words {
      [leader] => :follow(leader, hides: false)
      [leader, "hide"] => :follow(leader, hides: true)
      else => fail Mistake.bad_follow
    }
    "reset" => match words {
      [] => :reset(none)
      [time] => :reset(readings.parse(time) else fail Mistake.bad_reset)
      else => fail Mistake.bad_reset
    }
    "tenths" => match words {
      ["off"] => :set_tenths(none)
      [digits] => {
        seconds = digits.parse_digits(10) else fail Mistake.bad_tenths
        :set_tenths(TenthsLimit.of(seconds) else fail Mistake.bad_tenths)
      }
      else => fail Mistake.bad_tenths
    }
    "start" | "stop" | "on" | "off" | "unfollow" if not words.is_empty() => fail Mistake.extra_words
    "start" => :start
    "stop" => :stop
    "on" => :take_on
    "off" => :take_off
    "unfollow" => :unfollow
    else => fail Mistake.unknown_command
  }
}
