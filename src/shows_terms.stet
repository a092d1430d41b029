// The terms of the show's claims. None of them runs.

part of shows

spec fn Show.clock_of(self, name: Text) -> MatchClock? {
  if @layers.get(name) is some(layer) and layer.content is :clock(clock) { clock } else { none }
}

spec fn Show.leader_of(self, name: Text) -> Text? { @ties.by_follower.get(name)?.leader }

spec fn Show.has_followers(self, name: Text) -> Bool {
  any _, tie in @ties.by_follower { tie.leader == name }
}

// The names of the layers that are on air, from the bottom up.
spec fn Show.stack(self) -> List<Text> { @on_air_since.keys() }

// What a layer's clock amounts to on the present frame, however it keeps time.
spec data ClockState {
  direction: Direction,
  preset: Preset,
  full_time: Preset,
  is_started: Bool,
  frames_run: Int,
  value: Reading,
  tenths_below: TenthsLimit?,
  face: Reading,
  frames_left: Int?,
}

spec fn ClockState.has_run_out(self) -> Bool { @direction is :down and @face.ticks == 0 }

spec fn Show.state_of(self, name: Text) -> ClockState? {
  clock = @clock_of(name) else return none
  now = @time_for(name)
  ClockState {
    direction: clock.direction,
    preset: clock.preset,
    full_time: clock.full_time,
    is_started: clock.is_started,
    frames_run: clock.frames_run(now),
    value: clock.value(@rate, now),
    tenths_below: clock.tenths_below,
    face: clock.face(@rate, now),
    frames_left: clock.frames_left(@rate, now),
  }
}

// How many of the next `frames` frames this layer's clock should gain.
spec fn Show.gain(self, name: Text, frames: Int) -> Int {
  if @state_of(name)?.is_started != true { return 0 }
  leader = @leader_of(name) else return frames
  leading = @state_of(leader) else return 0
  if leading.is_started { min(frames, leading.frames_left else frames) } else { 0 }
}

spec fn Show.should_hide(self, name: Text) -> Bool {
  @ties.by_follower.get(name) is some(tie)
    and tie.hides
    and @state_of(name)?.frames_left is some(own)
    and @state_of(tie.leader)?.frames_left is some(leaders)
    and own > leaders
}

// Says that nothing but the time differs.
pub spec fn Show.is_same_but_later(self, earlier: Show) -> Bool {
  earlier.now <= @now
    and identical(@rate, earlier.rate)
    and identical(@templates, earlier.templates)
    and identical(@layers, earlier.layers)
    and identical(@on_air_since, earlier.on_air_since)
    and identical(@ties, earlier.ties)
}

// The terms below are those of `Show.apply`, in the order of its claims. `was` is the show before
// the command, and `show` is the show after it.

spec fn Show.allows(self, command: Command) -> Bool {
  is_built = @layers.has(command.layer)
  clock = @clock_of(command.layer)
  is_under_way =
    @state_of(command.layer) is some(state) and state.is_started and not state.has_run_out()
  match command.action {
    :build(template) => not is_built and @templates.has(template)
    :set_text(_) => is_built
      and not is_under_way
      and @leader_of(command.layer) is none
      and not @has_followers(command.layer)
    :set_clock(_, _) => is_built and not is_under_way
    :start | :stop | :unfollow | :set_tenths(_) => clock is not none
    :follow(leader, _) => clock is not none
      and @clock_of(leader) is not none
      and leader != command.layer
      and @leader_of(leader) is none
      and not @has_followers(command.layer)
    :reset(_) => @leader_of(command.layer) is not none
    :take_on | :take_off => is_built
  }
}

spec fn has_right_content(command: Command, was: Show, show: Show) -> Bool {
  show.layers.get(command.layer) is some(later) and match was.layers.get(command.layer) {
    none => command.action is :build(template) and later == Layer { template, content: :text("") }
    some(earlier) => later.template == earlier.template and match command.action {
      :set_text(text) => later.content == :text(text)
      :take_on | :take_off => later.content == earlier.content
      else => later.content is :clock(_)
    }
  }
}

// What an action does to its own layer's clock.
spec fn is_carried_out(action: Action, earlier: ClockState?, later: ClockState?) -> Bool {
  match action {
    :set_text(_) => later is none
    :set_clock(direction, preset) => later is some(new)
      and new.direction == direction
      and new.preset == preset
      and new.full_time == preset
      and not new.is_started
      and new.frames_run == 0
      and new.value == preset
      and new.tenths_below == earlier?.tenths_below
    :reset(time) => earlier is some(was)
      and later is some(new)
      and new.direction == was.direction
      and new.preset == (time else was.full_time)
      and new.full_time == was.full_time
      and new.is_started == was.is_started
      and new.frames_run == 0
      and new.value == new.preset
      and new.tenths_below == was.tenths_below
    :start | :stop => earlier is some(was)
      and later == ClockState { ..was, is_started: action is :start }
    :set_tenths(limit) => earlier is some(was)
      and later is some(new)
      and new == ClockState { ..was, tenths_below: limit, face: new.face }
    :build(_) | :take_on | :take_off | :follow(_, _) | :unfollow => later == earlier
  }
}

// A clock shows straight away as its setting for tenths asks, unless that would put time back.
spec fn has_right_form(command: Command, was: Show, show: Show) -> Bool {
  clock = show.clock_of(command.layer) else return true
  now = show.time_for(command.layer)
  match command.action {
    :set_clock(_, _) | :reset(_) => clock.face(show.rate, now) == clock.asked_face(show.rate, now)
    :set_tenths(_) => was.state_of(command.layer) is some(earlier)
      and clock.has_right_face(show.rate, now, earlier.face)
    else => true
  }
}

// Only `follow` and `unfollow` change a tie, so it outlasts a new clock.
spec fn has_right_tie(command: Command, was: Show, show: Show) -> Bool {
  tie = show.ties.by_follower.get(command.layer)
  match command.action {
    :follow(leader, hides) => tie is some(new) and new.leader == leader and new.hides == hides
    :unfollow => tie is none
    else => identical(show.ties, was.ties)
  }
}

// Only `on` and `off` change what's on air or its order, and a repeated one changes nothing.
spec fn has_right_stack(command: Command, was: Show, show: Show) -> Bool {
  name = command.layer
  match command.action {
    :take_on if not was.on_air_since.has(name) =>
      show.stack() == was.stack() + [name] and show.on_air_since.get(name) == show.now
    :take_off => show.stack() == was.stack().filter(other => other != name)
    else => identical(show.on_air_since, was.on_air_since)
  }
}

spec fn is_layer_unchanged(name: Text, was: Show, show: Show) -> Bool {
  show.layers.get(name) == was.layers.get(name)
    and show.on_air_since.get(name) == was.on_air_since.get(name)
    and show.ties.by_follower.get(name) == was.ties.by_follower.get(name)
}

// A stopped clock keeps its value, on every later frame, until its own start, clock, reset or text.
spec fn spares_stopped_clock(
  name: Text,
  frame: Frames,
  command: Command,
  was: Show,
  show: Show,
) -> Bool {
  earlier = was.clock_of(name) else return true
  if earlier.is_started or frame < show.now { return true }
  (name == command.layer and command.action is :start | :set_clock(_, _) | :reset(_) | :set_text(_))
    or (show.clock_of(name) is some(later)
      and not later.is_started
      and later.value(show.rate, frame) == earlier.value(show.rate, show.now))
}

// Until it has run out, no command takes a started clock away or turns it around, and only a
// follower's own reset makes it jump. After that, its own `clock` or `text` may too.
spec fn spares_started_clock(name: Text, command: Command, was: Show, show: Show) -> Bool {
  earlier = was.state_of(name) else return true
  if not earlier.is_started { return true }
  is_reset = name == command.layer and command.action is :reset(_)
  is_replaced = name == command.layer and command.action is :set_clock(_, _) | :set_text(_)
  (is_replaced and earlier.has_run_out())
    or (show.state_of(name) is some(later)
      and later.direction == earlier.direction
      and (later.value == earlier.value or (is_reset and show.leader_of(name) is not none)))
}

// Only its own `clock` or `reset` puts time back on a clock's face.
spec fn puts_no_time_back(name: Text, command: Command, was: Show, show: Show) -> Bool {
  earlier = was.state_of(name) else return true
  later = show.state_of(name) else return true
  (name == command.layer and command.action is :set_clock(_, _) | :reset(_))
    or clocks.is_not_backward(earlier.direction, earlier.face, later.face)
}

// Each helper that changes a clock claims this, which keeps the proof of `Show.apply` short.
spec fn moves_no_other_clock(name: Text, was: Show, show: Show) -> Bool {
  every other: Text { other == name or show.time_for(other) == was.time_for(other) }
}
