// The output's frame rate, and time measured in its frames.

// A count of output frames, or a frame's number. The longest Duration fits, at any rate.
pub type Frames = Int where 0 <= it <= 1 << 47

type FrameCount = Int where 1 <= it <= 60_000
type SecondCount = Int where 1 <= it <= 1001

// Exactly `frames` frames take `seconds` seconds, so the NTSC rates don't drift over a match.
pub table Rate | label: Str | frames: FrameCount | seconds: SecondCount {
  fps_23_976   | "23.976"   | 24_000             | 1001
  fps_24       | "24"       | 24                 | 1
  fps_25       | "25"       | 25                 | 1
  fps_29_97    | "29.97"    | 30_000             | 1001
  fps_30       | "30"       | 30                 | 1
  fps_50       | "50"       | 50                 | 1
  fps_59_94    | "59.94"    | 60_000             | 1001
  fps_60       | "60"       | 60                 | 1
}

pub Rate is Shown {
  fn text(self) -> Text { @label }
}

pub Rate is FromText {
  misfit = "must be 23.976, 24, 25, 29.97, 30, 50, 59.94 or 60"
  fn read(text: Str) -> Rate? { Rate.all.first_where(rate => rate.label == text) }
}

const micros_per_second = 1_000_000

// Returns the frame that's going out this long after frame 0 began.
pub fn Rate.frame_at(self, elapsed: Duration) -> Frames {
  require elapsed >= 0s
  claim result == elapsed.micros() * @frames / (@seconds * 1_000_000)

  Int(i128(elapsed.micros()) * @frames / (@seconds * micros_per_second))
}

// Returns how long after frame 0 this frame begins, rounded up to a microsecond.
pub fn Rate.start_of(self, frame: Frames) -> Duration {
  micros = (i128(frame) * @seconds * micros_per_second + @frames - 1) / @frames
  Int(micros) * 1us
}

// The keeper sleeps until a frame's start, so it must wake in that frame and not the one before.
pub proof fn frame_begins_at_its_start(rate: Rate, frame: Frames) {
  // That's over 500 years. A Duration can't hold the start of every frame.
  require frame <= 1 << 40
  claim rate.frame_at(rate.start_of(frame)) == frame
  claim if frame > 0 { rate.frame_at(rate.start_of(frame) - 1us) == frame - 1 }
}
