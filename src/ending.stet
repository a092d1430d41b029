// How a match ends. Once its input has ended, the next picture is its last. If the renderer is
// down, the keeper goes on trying for that picture until a deadline, and then ends without it.

import tasks

// With a call that hangs before this wait and another after it, the keeper still exits within 15
// seconds of its input's end.
const last_picture_limit = 10s

pub type InputState { ended_at: MonotonicTime? = none }

pub shared port Input = InputState { end, has_ended, time_left }

const input_ending = tasks.Notify.new()

pub fn InputState.new() -> InputState { InputState {} }

pub fn InputState.end(edit self) {
  @ended_at = Clock.monotonic()
  input_ending.wake_all()
}

pub fn InputState.has_ended(self) -> Bool { @ended_at is not none }

// The wait runs from the input's end, or from the report that the renderer is down if that's later.
// It's one wait, however many restarts fail during it.
pub fn InputState.time_left(self, reported_at: MonotonicTime) -> Duration {
  ended_at = @ended_at else panic("only the last picture has a deadline")
  max(ended_at, reported_at) + last_picture_limit - Clock.monotonic()
}

// Says whether a frame that was worked out after the input's end is the match's last. It is if it
// got a picture, or if the deadline has passed.
pub fn is_over(down_since: MonotonicTime?) -> Bool {
  reported_at = down_since else return true
  Input.time_left(reported_at) <= 0s
}

// There's no deadline while the input is open, so this waits for its end first.
pub fn wait_for_deadline(reported_at: MonotonicTime) {
  if input_ending.wait_until(forever, () => Input.has_ended()) {
    _ = tasks.sleep(Input.time_left(reported_at))
  }
}
