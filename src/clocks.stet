// A game clock or a shot clock. It's never ticked: its value is worked out from the frame's number,
// so frames that are missed, as in a crash, cost it nothing. A follower's frames are numbered by
// its tie, and not by the output, so `now` is always in the time that the clock keeps.
//
// A clock's *value* is its time in its own form, and its *face* is what it shows, which may be
// tenths. Each is a Reading. It's *started* from its start cue to its stop cue, even while its
// leader holds it or it's at zero, and *under way* while it's started and hasn't run out.

import ./frames { Frames, Rate }
import ./readings { Preset, Reading, Ticks, TicksPerSecond }

pub type Direction = up | down
pub type TenthsLimit = Int where 1 <= it <= 60  // In seconds.

pub type MatchClock {
  pub readonly direction: Direction,
  pub readonly preset: Preset,
  pub readonly full_time: Preset,  // The preset that it had before any reset.
  pub readonly is_started: Bool,

  // The frame that it's counted from. `cue`, `reset`, `set_tenths` and `retime` each move this.
  pub readonly cued_at: Frames,
  pub readonly run_before_cue: Frames,
  pub readonly played_earlier: Frames = 0,  // The frames played by the clocks that it replaced.
  pub readonly tenths_below: TenthsLimit? = none,

  // If `tenths_below` changed while tenths were showing, they last until this much is left.
  pub readonly tenths_until_seconds: Size? = none,
} where played_earlier + run_before_cue <= cued_at

// A new clock waits for its start cue.
pub fn MatchClock.new(direction: Direction, preset: Preset, now: Frames) -> MatchClock {
  claim result.direction == direction and result.preset == preset and result.cued_at == now
  claim not result.is_started and result.full_time == preset
  claim every later: Frames {
    if now <= later { result.frames_run(later) == 0 }
  }

  MatchClock {
    direction,
    preset,
    full_time: preset,
    is_started: false,
    cued_at: now,
    run_before_cue: 0,
  }
}

// Carries on from an earlier clock's frames of play, so that its followers don't jump, and keeps
// its setting for tenths.
pub fn MatchClock.take_over(edit self, earlier: MatchClock, rate: Rate) {
  require earlier.cued_at <= @cued_at and @run_before_cue == 0

  self = MatchClock {
    ..self,
    played_earlier: earlier.frames_played(rate, @cued_at),
    tenths_below: earlier.tenths_below,
  }
}

// Frames are kept across a stop, and not seconds, so stopping often loses no part of a second.
pub fn MatchClock.frames_run(self, now: Frames) -> Frames {
  require @cued_at <= now

  if @is_started { @run_before_cue + (now - @cued_at) } else { @run_before_cue }
}

// Starts or stops the clock. A repeated cue makes no difference to what it shows.
pub fn MatchClock.cue(edit self, is_started: Bool, now: Frames) {
  require @cued_at <= now
  claim @direction == old @direction and @preset == old @preset and @cued_at == now
  claim @is_started == is_started and @full_time == old @full_time
  claim every later: Frames {
    if now <= later {
      @frames_run(later) == (old self).frames_run(now) + if is_started { later - now } else { 0 }
    }
  }

  // No cue makes the clock jump.
  claim every rate: Rate { @value(rate, now) == (old self).value(rate, now) }

  // A stopped clock shows exactly its value at the stop cue, for as long as it's left.
  claim every rate: Rate, later: Frames {
    if not is_started and now <= later { @value(rate, later) == (old self).value(rate, now) }
  }

  self = MatchClock { ..self, is_started, cued_at: now, run_before_cue: @frames_run(now) }
}

// Begins again from this time, or else from its full time, and stays started or stopped.
pub fn MatchClock.reset(edit self, time: Preset?, now: Frames) {
  require @cued_at <= now

  self = MatchClock {
    ..self,
    preset: time else @full_time,
    cued_at: now,
    run_before_cue: 0,
    tenths_until_seconds: none,
  }
}

// A countdown that shows 44.3 reads 45 in its own form. So that it never shows more time than it
// did, it finishes that second in tenths, whatever the new limit.
pub fn MatchClock.set_tenths(edit self, limit: TenthsLimit?, rate: Rate, now: Frames) {
  require @cued_at <= now
  claim @keeps_tenths_briefly(rate) and @has_right_face(rate, now, (old self).face(rate, now))
  claim is_not_backward(@direction, (old self).face(rate, now), @face(rate, now))

  // This keeps `tenths_until_seconds` within a second of the clock's time at `cued_at`.
  @cue(@is_started, now)
  @tenths_until_seconds = @tenths_shown(rate, now).map(tenths => tenths / 10)
  @tenths_below = limit
}

// Moves the clock to another way of keeping time, in which the frame that was `own_now` is `now`.
pub fn MatchClock.retime(edit self, own_now: Frames, now: Frames) {
  require @cued_at <= own_now <= now

  self = MatchClock { ..self, cued_at: now, run_before_cue: @frames_run(own_now) }
}

// The whole seconds or tenths in the frames that it has run.
fn MatchClock.ticks_run(self, rate: Rate, now: Frames, per_second: TicksPerSecond) -> Ticks {
  require @cued_at <= now

  @frames_run(now) * rate.seconds * per_second / rate.frames
}

// The last digit changes once a whole tick has run, so a countdown shows 0 only when time is up.
pub fn MatchClock.value(self, rate: Rate, now: Frames) -> Reading {
  require @cued_at <= now
  claim never panics
  claim result.has_minutes == @preset.has_minutes and result.has_tenths == @preset.has_tenths
  claim match @direction {
    :up => result.ticks == @preset.ticks + whole_ticks(@frames_run(now), rate, @preset.has_tenths)
    :down => result.ticks
      == max(@preset.ticks - whole_ticks(@frames_run(now), rate, @preset.has_tenths), 0)
  }

  ticks_run = @ticks_run(rate, now, @preset.ticks_per_second())
  ticks = match @direction {
    :up => @preset.ticks + ticks_run
    :down => max(@preset.ticks - ticks_run, 0)
  }

  Reading { ..@preset, ticks }
}

pub fn MatchClock.is_under_way(self, rate: Rate, now: Frames) -> Bool {
  require @cued_at <= now

  @is_started and (@direction is :up or @value(rate, now).ticks > 0)
}

// What the clock shows: its value, or seconds and tenths as a countdown nears its end.
pub fn MatchClock.face(self, rate: Rate, now: Frames) -> Reading {
  require @cued_at <= now
  claim never panics

  // In either form, it shows zero on just the same frames.
  claim (result.ticks == 0) == (@value(rate, now).ticks == 0)

  tenths = @tenths_shown(rate, now) else return @value(rate, now)
  Reading { ticks: tenths, has_minutes: false, has_tenths: true }
}

// Returns the tenths that are left, or none if the clock shows in its own form.
fn MatchClock.tenths_shown(self, rate: Rate, now: Frames) -> Ticks? {
  require @cued_at <= now

  if @direction is :up or @preset.has_tenths { return none }
  left = max(@preset.ticks * 10 - @ticks_run(rate, now, per_second: 10), 0)
  is_near_end = @tenths_below is some(limit) and left < limit * 10
  is_finishing_second = @tenths_until_seconds is some(seconds) and left > seconds * 10
  if is_near_end or is_finishing_second { left } else { none }
}

// How many frames a countdown runs in all before it shows zero. The longest don't fit in an Int.
fn MatchClock.length(self, rate: Rate) -> i128 {
  ticks_per_period = rate.seconds * @preset.ticks_per_second()
  (i128(@preset.ticks) * rate.frames + ticks_per_period - 1) / ticks_per_period
}

// How many more frames a countdown has to run to show zero. It's none if the clock counts up.
pub fn MatchClock.frames_left(self, rate: Rate, now: Frames) -> i128? {
  require @cued_at <= now
  claim (result is none) == (@direction is :up)
  claim if result is some(left) {
    left >= 0 and every more: Int {
      if more >= 0 {
        (more >= left)
          == (whole_ticks(@frames_run(now) + more, rate, @preset.has_tenths) >= @preset.ticks)
      }
    }
  }

  if @direction is :up { return none }
  max(@length(rate) - @frames_run(now), 0)
}

// A frame of play is one that the clock, or one that it replaced, ran before its time was up.
pub fn MatchClock.frames_played(self, rate: Rate, now: Frames) -> Frames {
  require @cued_at <= now

  @played_earlier + match @direction {
    :up => @frames_run(now)
    :down => Int(min(@length(rate), @frames_run(now)))
  }
}

spec fn whole_ticks(frames: Int, rate: Rate, has_tenths: Bool) -> Int {
  tenths = frames * rate.seconds * 10 / rate.frames
  if has_tenths { tenths } else { tenths / 10 }
}

// The time that's left, in tenths. It's none if the clock counts up, or has tenths of its own.
spec fn MatchClock.in_tenths(self, rate: Rate, now: Frames) -> Reading? {
  if @direction is :up or @preset.has_tenths { return none }
  ticks = max(@preset.ticks * 10 - whole_ticks(@frames_run(now), rate, has_tenths: true), 0)
  Reading { ticks, has_minutes: false, has_tenths: true }
}

// What the clock's setting for tenths asks it to show.
pub spec fn MatchClock.asked_face(self, rate: Rate, now: Frames) -> Reading {
  if @in_tenths(rate, now) is some(left)
      and @tenths_below is some(limit)
      and left.ticks < limit * 10 {
    left
  } else {
    @value(rate, now)
  }
}

// A clock shows what's asked, unless that's more time than it showed earlier. Then it shows tenths.
pub spec fn MatchClock.has_right_face(self, rate: Rate, now: Frames, earlier: Reading) -> Bool {
  opaque
  if is_not_backward(@direction, earlier, @asked_face(rate, now)) {
    @face(rate, now) == @asked_face(rate, now)
  } else {
    @in_tenths(rate, now) == @face(rate, now)
  }
}

// Tenths that outlast their setting do so for less than a second of the clock's time.
pub spec fn MatchClock.keeps_tenths_briefly(self, rate: Rate) -> Bool {
  seconds = @tenths_until_seconds else return true
  @in_tenths(rate, @cued_at) is some(left) and left.ticks < (seconds + 1) * 10
}

spec fn tenths_of(reading: Reading) -> Int {
  if reading.has_tenths { reading.ticks } else { reading.ticks * 10 }
}

pub spec fn is_not_backward(direction: Direction, earlier: Reading, later: Reading) -> Bool {
  match direction {
    :up => tenths_of(later) >= tenths_of(earlier)
    :down => tenths_of(later) <= tenths_of(earlier)
  }
}

pub proof fn never_counts_backward(clock: MatchClock, rate: Rate, earlier: Frames, later: Frames) {
  require clock.cued_at <= earlier <= later
  claim is_not_backward(clock.direction, clock.value(rate, earlier), clock.value(rate, later))
  claim is_not_backward(clock.direction, clock.face(rate, earlier), clock.face(rate, later))
}

pub proof fn keeps_right_face(clock: MatchClock, rate: Rate, earlier: Frames, later: Frames) {
  require clock.cued_at <= earlier <= later and clock.keeps_tenths_briefly(rate)
  claim clock.has_right_face(rate, later, clock.face(rate, earlier))
}
