// What should be on air. This is the only record of it, so the renderer holds nothing that can't
// be put back.

import ./clocks { MatchClock }
import ./commands { Action, Command }
import ./frames { Frames, Rate }
import ./readings { Preset }
import ./ties { Tie, Ties }

// A layer as the renderer should have it on one frame.
pub data LayerState { name: Text, template: Text, text: Text, frame: Frames }

pub fn LayerState.is_same_layer(self, other: LayerState) -> Bool {
  @name == other.name and @template == other.template
}

type Content = text(Text) | clock(MatchClock)
type Layer { template: Text, content: Content = :text("") }

pub type Show {
  pub readonly rate: Rate,
  templates: Set<Text>,
  pub readonly now: Frames = 0,
  layers: Map<Text, Layer> = Map(),
  on_air_since: Map<Text, Frames> = Map(),  // In stacking order, from the bottom.
  ties: Ties = Ties(),
}
  claim every name, since in @on_air_since { @layers.has(name) and since <= @now }
  claim every _, layer in @layers {
    if layer.content is :clock(clock) { clock.cued_at <= @now }
  }

pub table Refusal  | message: LogLine {
  no_such_template | "there's no template with that name"
  no_such_layer    | "there's no layer with that name"
  layer_exists     | "there's a layer with that name already"
  not_a_clock      | "that layer has no clock"
  clock_is_running | "that layer's clock is running, so stop it first"
  clock_is_tied    | "that layer's clock is a leader or a follower, so end the tie first"
  no_leading_clock | "the leader isn't a layer with a clock"
  follows_itself   | "a clock can't follow itself"
  leader_follows   | "the leader is a follower itself"
  has_followers    | "that layer's clock has followers, so it can't follow another"
  not_a_follower   | "only a clock that follows another can be reset"
}

pub fn Show.new(rate: Rate, templates: [Text]) -> Show {
  claim result.rate == rate and result.now == 0 and result.layers.is_empty()
  claim every name: Text { result.templates.has(name) == templates.has(name) }

  Show { rate, templates: Set.of(templates) }
}

fn Show.clock_of(self, name: Str) -> MatchClock? {
  if @layers.get(name) is some(layer) and layer.content is :clock(clock) { clock } else { none }
}

// The present frame, in the time that this layer's clock keeps.
fn Show.time_for(self, name: Str) -> Frames {
  tie = @ties.by_follower.get(name) else return @now
  tie.offset + @leading_clock(tie).frames_played(@rate, @now)
}

fn Show.leading_clock(self, tie: Tie) -> MatchClock {
  @clock_of(tie.leader) else panic("a leader keeps its clock")
}

// A follower with `hide` is blank while it can't run out before its leader does. This compares
// frames, since two readings that change on different frames would make it flicker.
fn Show.is_hidden(self, name: Str, clock: MatchClock) -> Bool {
  @ties.by_follower.get(name) is some(tie)
    and tie.hides
    and clock.frames_left(@rate, @time_for(name)) is some(own)
    and @leading_clock(tie).frames_left(@rate, @now) is some(leaders)
    and own > leaders
}

spec fn Show.leader_of(self, name: Text) -> Text? { @ties.by_follower.get(name)?.leader }

spec fn Show.has_followers(self, name: Text) -> Bool {
  any _, tie in @ties.by_follower { tie.leader == name }
}

// The names of the layers that are on air, from the bottom up.
spec fn Show.stack(self) -> List<Text> { @on_air_since.keys() }

spec fn Show.allows(self, command: Command) -> Bool {
  is_built = @layers.has(command.layer)
  clock = @clock_of(command.layer)
  match command.action {
    :build(template) => not is_built and @templates.has(template)
    :set_text(_) => is_built
      and clock?.is_running != true
      and @leader_of(command.layer) is none
      and not @has_followers(command.layer)
    :set_clock(_, _) => is_built and clock?.is_running != true
    :start | :stop | :unfollow => clock is not none
    :follow(leader, _) => clock is not none
      and @clock_of(leader) is not none
      and leader != command.layer
      and @leader_of(leader) is none
      and not @has_followers(command.layer)
    :reset(_) => @leader_of(command.layer) is not none
    :take_on | :take_off => is_built
  }
}

spec fn is_carried_out(action: Action, earlier: Content, later: Content, now: Frames) -> Bool {
  match action {
    :set_text(text) => later == :text(text)
    :set_clock(direction, preset) => later == :clock(MatchClock(direction, preset, now))
    :start | :stop => earlier is :clock(before_cue)
      and later is :clock(after_cue)
      and after_cue.is_running == (action is :start)
      and after_cue.direction == before_cue.direction
      and after_cue.preset == before_cue.preset
      and after_cue.frames_run(now) == before_cue.frames_run(now)
    :follow(_, _) | :unfollow | :reset(_) => later is :clock(_)
    :build(_) | :take_on | :take_off => later == earlier
  }
}

// Says that nothing but the time differs.
pub spec fn Show.is_same_but_later(self, earlier: Show) -> Bool {
  earlier.now <= @now
    and identical(@rate, earlier.rate)
    and identical(@templates, earlier.templates)
    and identical(@layers, earlier.layers)
    and identical(@on_air_since, earlier.on_air_since)
}

pub fn Show.advance(edit self, now: Frames) {
  require @now <= now
  claim identical(self, Show { ..old self, now })

  // A running clock gains every frame that passes and never counts backward, and a stopped one
  // holds.
  claim every name: Text {
    if (old self).clock_of(name) is some(earlier) {
      was = earlier.reading(@rate, old @now)
      @clock_of(name) is some(later)
        and if earlier.is_running {
          later.frames_run(now) == earlier.frames_run(old @now) + (now - old @now)
            and clocks.is_not_backward(earlier.direction, was, later.reading(@rate, now))
        } else {
          later.reading(@rate, now) == was
        }
    }
  }

  @now = now
}

pub fn Show.apply(edit self, command: Command) {
  claim never panics
  claim succeeds == (old self).allows(command)
  claim if fails { identical(self, old self) }
  claim @rate == old @rate and @now == old @now and identical(@templates, old @templates)

  // A command does to its own layer what README.md says, and no more.
  claim if succeeds {
    @layers.get(command.layer) is some(later) and match (old @layers).get(command.layer) {
      none => command.action is :build(template) and later == Layer { template, content: :text("") }
      some(earlier) => later.template == earlier.template
        and is_carried_out(command.action, earlier.content, later.content, @now)
    }
  }

  // A command leaves the other layers alone.
  claim every other: Text {
    if other != command.layer {
      @layers.get(other) == (old @layers).get(other)
        and @on_air_since.get(other) == (old @on_air_since).get(other)
    }
  }

  // Only `on` and `off` change what's on air or its order, and a repeated one changes nothing.
  claim if succeeds {
    match command.action {
      :take_on if not (old @on_air_since).has(command.layer) => @stack()
          == (old self).stack() + [command.layer]
        and @on_air_since.get(command.layer) == @now
      :take_off => @stack() == (old self).stack().filter(other => other != command.layer)
      else => identical(@on_air_since, old @on_air_since)
    }
  }

  // A stopped clock keeps its value, on every later frame, until its own start, clock or text.
  claim every layer_name: Text, frame: Frames {
    if (old self).clock_of(layer_name) is some(earlier)
        and not earlier.is_running
        and @now <= frame {
      (layer_name == command.layer and command.action is :start | :set_clock(_, _) | :set_text(_))
        or (@clock_of(layer_name) is some(later)
          and not later.is_running
          and later.reading(@rate, frame) == earlier.reading(@rate, @now))
    }
  }

  // No command takes a running clock away, turns it around or makes it jump.
  claim every layer_name: Text {
    if (old self).clock_of(layer_name) is some(earlier) and earlier.is_running {
      @clock_of(layer_name) is some(later)
        and later.direction == earlier.direction
        and later.reading(@rate, @now) == earlier.reading(old @rate, old @now)
    }
  }

  name = command.layer
  match command.action {
    :build(template) => {
      if @layers.has(name) { fail Refusal.layer_exists }
      if not @templates.has(template) { fail Refusal.no_such_template }
      @layers[name] = Layer { template }
    }
    :set_text(text) => {
      if @ties.is_follower(name) or @ties.is_leader(name) { fail Refusal.clock_is_tied }
      @replace_content(name, :text(text))
    }
    :set_clock(direction, preset) => {
      var clock = MatchClock(direction, preset, @time_for(name))
      if @clock_of(name) is some(earlier) { clock.take_over(earlier, @rate) }
      @replace_content(name, :clock(clock))
    }
    :follow(leader, hides) => @follow(name, leader, hides)
    :unfollow => @retie(name, none)
    :reset(time) => @reset(name, time)
    :start => @cue(name, is_running: true)
    :stop => @cue(name, is_running: false)
    :take_on => {
      if not @layers.has(name) { fail Refusal.no_such_layer }
      if not @on_air_since.has(name) { @on_air_since[name] = @now }
    }
    :take_off => {
      if not @layers.has(name) { fail Refusal.no_such_layer }
      @on_air_since.retain((other, _) => other != name)
    }
  }
}

fn Show.replace_content(edit self, name: Str, take content: Content) {
  proved require if content is :clock(clock) { clock.cued_at <= @now }

  edit layer = @layers.get(name) else fail Refusal.no_such_layer
  if layer.content is :clock(clock) and clock.is_running { fail Refusal.clock_is_running }
  layer.content = content
}

fn Show.cue(edit self, name: Str, is_running: Bool) {
  now = @time_for(name)
  edit layer = @layers.get(name) else fail Refusal.no_such_layer
  :clock(clock) = edit layer.content else fail Refusal.not_a_clock
  clock.cue(is_running, now)
}

fn Show.reset(edit self, name: Str, time: Preset?) {
  now = @time_for(name)
  edit layer = @layers.get(name) else fail Refusal.no_such_layer
  :clock(clock) = edit layer.content else fail Refusal.not_a_clock
  if not @ties.is_follower(name) { fail Refusal.not_a_follower }
  clock.reset(time, now)
}

fn Show.follow(edit self, name: Str, leader: Str, hides: Bool) {
  leading = @clock_of(leader) else fail Refusal.no_leading_clock
  if leader == name { fail Refusal.follows_itself }
  if @ties.is_follower(leader) { fail Refusal.leader_follows }
  if @ties.is_leader(name) { fail Refusal.has_followers }
  @retie(name, Tie { leader, offset: @now - leading.frames_played(@rate, @now), hides })
}

// A new tie has to begin at the output's present frame, as the time of a clock with no tie does.
fn Show.retie(edit self, name: Str, take tie: Tie?) {
  own_now = @time_for(name)
  edit layer = @layers.get(name) else fail Refusal.no_such_layer
  :clock(clock) = edit layer.content else fail Refusal.not_a_clock
  clock.retime(own_now, @now)
  @ties.set(name, tie)
}

// Returns the layers that are on air now, from the bottom of the stack to the top.
pub fn Show.on_air(self) -> List<LayerState> {
  claim result.map(state => state.name) == @stack()
  claim result.all_distinct(state => state.name)

  // A clock's layer has its reading and the frames that it has run. Any other has its own text and
  // the frames since it went on air.
  claim every state in result {
    @layers.get(state.name) is some(layer)
      and @on_air_since.get(state.name) is some(since)
      and state.template == layer.template
      and match layer.content {
        :clock(clock) =>
          state.text == clock.reading(@rate, @now).text() and state.frame == clock.frames_run(@now)
        :text(fixed) => state.text == fixed and state.frame == @now - since
      }
  }

  @on_air_since.map((name, since) => {
    layer = @layers.get(name) else panic("only a layer that was built goes on air")
    (text, frame) = match layer.content {
      :text(fixed) => (copy fixed, @now - since)
      :clock(clock) => {
        now = @time_for(name)
        shown = if @is_hidden(name, clock) { "" } else { clock.reading(@rate, now).text() }
        (shown, clock.frames_run(now))
      }
    }

    LayerState { name, template: layer.template, text, frame }
  })
}
