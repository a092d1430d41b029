import ./readings

fn started(direction: Direction, preset: Str, now: Frames) -> MatchClock {
  var clock = MatchClock(direction, readings.parse(preset) else panic("it's a reading"), 0)
  clock.cue(is_started: true, now)
  clock
}

fn MatchClock.shown(self, frames: [Frames], rate: Rate = :fps_25) -> List<Text> {
  frames.map(frame => @face(rate, frame).text())
}

test "a clock changes once a whole second of frames has gone out since its cue" {
  expect started(:down, "12:00", 7).shown([7, 31, 32, 57]) == ["12:00", "12:00", "11:59", "11:58"]
  expect started(:up, "45:00", 7).shown([7, 31, 32, 57]) == ["45:00", "45:00", "45:01", "45:02"]
}

test "tenths needn't be a whole number of frames" {
  expect started(:down, "5.0", 0).shown([0, 2, 3, 4, 5]) == ["5.0", "5.0", "4.9", "4.9", "4.8"]
}

test "a countdown reaches zero when time is up, and stays there" {
  expect started(:down, "24", 0).shown([599, 600, 1 << 47]) == ["1", "0", "0"]
}

test "at 29.97, an hour is 107,893 frames and not 108,000" {
  expect started(:up, "0:00", 0).shown([107_892, 107_893], :fps_29_97) == ["59:59", "60:00"]
}

test "a stopped clock keeps its value, and the part of a second that had run" {
  var clock = started(:down, "24", 0)
  clock.cue(is_started: false, 45)
  expect clock.shown([45, 50, 1_000_000]) == ["23", "23", "23"]
  clock.cue(is_started: true, 1000)
  expect clock.shown([1000, 1004, 1005]) == ["23", "23", "22"]
}

test "a repeated cue changes nothing" {
  var clock = started(:up, "0", 0)
  clock.cue(is_started: true, 20)
  expect clock.shown([24, 25]) == ["0", "1"]
  clock.cue(is_started: false, 30)
  clock.cue(is_started: false, 90)
  expect clock.shown([90]) == ["1"]
}

test "a countdown's frames left run out on the first frame that shows zero" (
  rate: Rate,
  ticks: u16,
  has_tenths: Bool,
) {
  var clock = MatchClock(:down, Reading { ticks, has_minutes: false, has_tenths }, 0)
  clock.cue(is_started: true, 0)
  end = Int(clock.frames_left(rate, 0) else panic("it counts down"))
  expect clock.value(rate, end).ticks == 0
  expect clock.frames_left(rate, end + each(0, 1)) == 0
  if end > 0 {
    expect clock.value(rate, end - 1).ticks > 0 and clock.frames_left(rate, end - 1) == 1
  }
}

test "the longest countdown has an exact number of frames left, and a clock that counts up has none" {
  expect started(:down, "{1 << 56}", 0).frames_left(:fps_60, 1) == (60 << 56) - 1
  expect started(:up, "24", 0).frames_left(:fps_25, 1) is none
}

fn with_tenths(direction: Direction, preset: Str, limit: TenthsLimit) -> MatchClock {
  var clock = started(direction, preset, 0)
  clock.set_tenths(limit, :fps_25, 0)
  clock
}

test "below its limit, a countdown shows seconds and tenths" {
  expect with_tenths(:down, "1:01", 60).shown([24, 25, 27, 28, 29, 30, 1524, 1525, 1 << 47])
    == ["1:01", "1:00", "1:00", "59.9", "59.9", "59.8", "0.1", "0.0", "0.0"]
  expect with_tenths(:down, "6", 5).shown([32, 33], :fps_29_97) == ["5", "4.9"]
  expect with_tenths(:down, "{1 << 56}", 60).shown([3]) == ["{1 << 56}"]
}

test "a clock that counts up, or has tenths of its own, keeps its form" {
  expect with_tenths(:up, "0:03", 60).shown([0, 28]) == ["0:03", "0:04"]
  expect with_tenths(:down, "0:04.5", 60).shown([0, 28]) == ["0:04.5", "0:03.4"]
}

test "a countdown that loses its tenths finishes the second first, and doesn't go back up" {
  var clock = with_tenths(:down, "0:45", 60)
  for _ in 0..each(1, 2) { clock.set_tenths(each(none, some(5)), :fps_25, 18) }
  expect clock.shown([18, 20, 24, 25, 28, 50]) == ["44.3", "44.2", "44.1", "0:44", "0:44", "0:43"]
}

test "on a whole second, a countdown loses its tenths straight away" {
  var clock = with_tenths(:down, "0:45", 60)
  (frame, text) = each((0, "0:45"), (27, "0:44"), (9000, "0:00"))
  clock.set_tenths(none, :fps_25, frame)
  expect clock.shown([frame, frame + 5]) == [text, text]
}
