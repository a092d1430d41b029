// Prints what's on air whenever that changes.

import io
import ./frames { Frames }

type Printed = nothing | picture(Text) | down(reported_at: MonotonicTime)

pub type Printer { last: Printed = :nothing }

pub fn Printer.new() -> Printer { Printer {} }

// A frame with no picture is reported as the renderer being down, once for each outage.
pub fn Printer.print(edit self, frame: Frames, take picture: Text?) {
  if take picture is some(rows) {
    if @last is :picture(earlier) and earlier == rows { return }
    io.write_stdout("frame {frame}\n{rows}")
    @last = :picture(rows)
  } else if @last is not :down(_) {
    io.write_stdout("frame {frame}: the renderer is down\n")
    @last = :down(Clock.monotonic())
  }
}

// When the renderer was reported as down, unless it has given a picture since.
pub fn Printer.down_since(self) -> MonotonicTime? {
  if @last is :down(reported_at) { reported_at } else { none }
}
