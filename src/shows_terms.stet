// The terms of the show's claims. None of them runs.

part of shows

spec fn Show.clock_of(self, name: Text) -> MatchClock? {
  if @layers.get(name) is some(layer) and layer.content is :clock(clock) { clock } else { none }
}

spec fn Show.leader_of(self, name: Text) -> Text? { @ties.by_follower.get(name)?.leader }

spec fn Show.has_followers(self, name: Text) -> Bool {
  any _, tie in @ties.by_follower { tie.leader == name }
}

// The names of the layers that are on air, from the bottom up.
spec fn Show.stack(self) -> List<Text> { @on_air_since.keys() }

spec fn Show.allows(self, command: Command) -> Bool {
  is_built = @layers.has(command.layer)
  clock = @clock_of(command.layer)
  is_live = @state_of(command.layer) is some(state) and state.is_running and not state.has_run_out()
  match command.action {
    :build(template) => not is_built and @templates.has(template)
    :set_text(_) => is_built
      and not is_live
      and @leader_of(command.layer) is none
      and not @has_followers(command.layer)
    :set_clock(_, _) => is_built and not is_live
    :start | :stop | :unfollow | :set_tenths(_) => clock is not none
    :follow(leader, _) => clock is not none
      and @clock_of(leader) is not none
      and leader != command.layer
      and @leader_of(leader) is none
      and not @has_followers(command.layer)
    :reset(_) => @leader_of(command.layer) is not none
    :take_on | :take_off => is_built
  }
}

// What a layer's clock amounts to on the present frame, however it keeps time.
spec data ClockState {
  direction: Direction,
  preset: Preset,
  full_time: Preset,
  is_running: Bool,
  frames_run: Int,
  value: Reading,
  tenths_below: TenthsLimit?,
  face: Reading,
  frames_left: Int?,
}

spec fn ClockState.has_run_out(self) -> Bool { @direction is :down and @face.ticks == 0 }

spec fn Show.state_of(self, name: Text) -> ClockState? {
  clock = @clock_of(name) else return none
  now = @time_for(name)
  ClockState {
    direction: clock.direction,
    preset: clock.preset,
    full_time: clock.full_time,
    is_running: clock.is_running,
    frames_run: clock.frames_run(now),
    value: clock.reading(@rate, now),
    tenths_below: clock.tenths_below,
    face: clock.face(@rate, now),
    frames_left: clock.frames_left(@rate, now),
  }
}

spec fn is_carried_out(action: Action, earlier: ClockState?, later: ClockState?) -> Bool {
  match action {
    :set_text(_) => later is none
    :set_clock(direction, preset) => later is some(new)
      and new.direction == direction
      and new.preset == preset
      and new.full_time == preset
      and not new.is_running
      and new.frames_run == 0
      and new.value == preset
      and new.tenths_below == earlier?.tenths_below
    :reset(time) => earlier is some(was)
      and later is some(new)
      and new.direction == was.direction
      and new.preset == (time else was.full_time)
      and new.full_time == was.full_time
      and new.is_running == was.is_running
      and new.frames_run == 0
      and new.value == new.preset
      and new.tenths_below == was.tenths_below
    :start | :stop => earlier is some(was)
      and later == ClockState { ..was, is_running: action is :start }
    :set_tenths(limit) => earlier is some(was)
      and later is some(new)
      and new == ClockState { ..was, tenths_below: limit, face: new.face }
    :build(_) | :take_on | :take_off | :follow(_, _) | :unfollow => later == earlier
  }
}

// How many of the next `frames` frames this layer's clock should gain.
spec fn Show.gain(self, name: Text, frames: Int) -> Int {
  if @state_of(name)?.is_running != true { return 0 }
  leader = @leader_of(name) else return frames
  leading = @state_of(leader) else return 0
  if leading.is_running { min(frames, leading.frames_left else frames) } else { 0 }
}

spec fn Show.should_hide(self, name: Text) -> Bool {
  @ties.by_follower.get(name) is some(tie)
    and tie.hides
    and @state_of(name)?.frames_left is some(own)
    and @state_of(tie.leader)?.frames_left is some(leaders)
    and own > leaders
}

// Says that nothing but the time differs.
pub spec fn Show.is_same_but_later(self, earlier: Show) -> Bool {
  earlier.now <= @now
    and identical(@rate, earlier.rate)
    and identical(@templates, earlier.templates)
    and identical(@layers, earlier.layers)
    and identical(@on_air_since, earlier.on_air_since)
    and identical(@ties, earlier.ties)
}
