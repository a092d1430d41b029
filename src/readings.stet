// A time as it's written: 24, 4.9, 12:00 or 0:45.3. A clock's value and its face are both readings.

// A tick is the step of the last digit: a tenth if the reading has tenths, or else a second.
pub data Reading { ticks: Ticks, has_minutes: Bool, has_tenths: Bool }
pub type Ticks = Int where it >= 0
pub type TicksPerSecond = Int where 1 <= it <= 10

// A reading that leaves a clock room to count up from, however long it runs.
pub type Preset = Reading where it.ticks <= 1 << 56

pub fn Reading.ticks_per_second(self) -> TicksPerSecond {
  if @has_tenths { 10 } else { 1 }
}

pub fn Reading.text(self) -> Text {
  seconds = @ticks / @ticks_per_second()
  whole = if @has_minutes { "{seconds / 60}:{(seconds % 60).zero_pad(2)}" } else { "{seconds}" }
  if @has_tenths { "{whole}.{@ticks % 10}" } else { whole }
}

// Returns none unless the text is a reading that a clock can be set to.
pub fn parse(text: Str) -> Preset? {
  (whole, tenths) = text.cut('.')
  var ticks = try parse_seconds(whole)
  if tenths is some(digit) {
    if digit.size != 1 { return none }
    ticks = ticks * 10 + (try digit.parse_digits(10))
  }

  Reading { ticks: try Size.of(ticks), has_minutes: whole.has(':'), has_tenths: tenths is not none }
}

fn parse_seconds(text: Str) -> i128? {
  (first, second) = text.cut(':')
  leading = i128(try first.parse_digits(10))
  digits = second else return leading
  seconds = try digits.parse_digits(10)
  if digits.size != 2 or seconds > 59 { return none }
  leading * 60 + seconds
}

// A reading's text says all that it holds, so two readings never look the same.
pub proof fn text_reads_back(reading: Preset) { claim parse(reading.text()) == reading }
