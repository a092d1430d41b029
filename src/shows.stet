// What should be on air. This is the only record of it, so the renderer holds nothing that can't
// be put back.

part shows_terms

import ./clocks { Direction, MatchClock, TenthsLimit }
import ./commands { Action, Command }
import ./frames { Frames, Rate }
import ./readings { Preset, Reading }
import ./ties { Tie, Ties }

// A layer as the renderer should have it on one frame.
pub data LayerState { name: Text, template: Text, text: Text, frame: Frames }

pub fn LayerState.is_same_layer(self, other: LayerState) -> Bool {
  @name == other.name and @template == other.template
}

type Content = text(Text) | clock(MatchClock)
type Layer { template: Text, content: Content = :text("") }

pub type Show {
  pub readonly rate: Rate,
  templates: Set<Text>,
  pub readonly now: Frames = 0,
  layers: Map<Text, Layer> = Map(),
  on_air_since: Map<Text, Frames> = Map(),  // In stacking order, from the bottom.
  ties: Ties = Ties(),
}
  claim every name, since in @on_air_since { @layers.has(name) and since <= @now }
  claim every _, layer in @layers {
    if layer.content is :clock(clock) { clock.cued_at <= @now }
  }

  // Both ends of a tie have clocks, no leader is a follower, and a follower's time is never ahead
  // of the output's.
  claim every name, tie in @ties.by_follower {
    @layers.get(name) is some(layer)
      and layer.content is :clock(clock)
      and @layers.get(tie.leader) is some(leading_layer)
      and leading_layer.content is :clock(leading)
      and not @ties.by_follower.has(tie.leader)
      and leading.cued_at <= @now
      and clock.cued_at <= tie.offset + leading.frames_played(@rate, @now) <= @now
  }

  claim every _, layer in @layers {
    if layer.content is :clock(clock) { clock.keeps_tenths_briefly(@rate) }
  }

pub table Refusal    | message: LogLine {
  no_such_template   | "there's no template with that name"
  no_such_layer      | "there's no layer with that name"
  layer_exists       | "there's a layer with that name already"
  not_a_clock        | "that layer has no clock"
  clock_is_under_way | "that layer's clock is running, so stop it first"
  clock_is_tied      | "that layer's clock is a leader or a follower, so end the tie first"
  no_leading_clock   | "the leader isn't a layer with a clock"
  follows_itself     | "a clock can't follow itself"
  leader_follows     | "the leader is a follower itself"
  has_followers      | "that layer's clock has followers, so it can't follow another"
  not_a_follower     | "only a clock that follows another can be reset"
}

pub fn Show.new(rate: Rate, templates: [Text]) -> Show {
  claim result.rate == rate and result.now == 0 and result.layers.is_empty()
  claim result.ties.by_follower.is_empty()
  claim every name: Text { result.templates.has(name) == templates.has(name) }

  Show { rate, templates: Set.of(templates) }
}

pub fn Show.advance(edit self, now: Frames) {
  require @now <= now
  claim identical(self, Show { ..old self, now })

  // A started clock gains every frame that passes, or if it's a follower, those that its leader
  // runs until its time is up. None counts backward, and one that gains no frame keeps its value.
  claim every name: Text {
    if (old self).state_of(name) is some(earlier) {
      gain = (old self).gain(name, now - old @now)
      @state_of(name) is some(later)
        and later.frames_run == earlier.frames_run + gain
        and clocks.is_not_backward(earlier.direction, earlier.value, later.value)
        and clocks.is_not_backward(earlier.direction, earlier.face, later.face)
        and if gain == 0 { later == earlier }
    }
  }

  // A clock changes its form on just the frame that its setting for tenths gives.
  claim every name: Text {
    if @clock_of(name) is some(clock) {
      clock.has_right_face(@rate, @time_for(name), clock.face(@rate, (old self).time_for(name)))
    }
  } by {
    if @clock_of(name) is some(clock) {
      clocks.keeps_right_face(clock, @rate, (old self).time_for(name), @time_for(name))
    }
  }

  // A follower that's started never flickers. One that's stopped may be hidden, but doesn't return.
  claim every name: Text {
    if (old self).should_hide(name) or @state_of(name)?.is_started == true {
      @should_hide(name) == (old self).should_hide(name)
    }
  }

  @now = now
}

pub fn Show.apply(edit self, command: Command) {
  // A command is refused just when it isn't allowed, and then it changes nothing.
  claim never panics
  claim succeeds == (old self).allows(command)
  claim if fails { identical(self, old self) }

  // One that's taken does to its own layer what README.md says, and no more.
  claim if succeeds { has_right_content(command, old self, self) }
  claim if succeeds {
    is_carried_out(command.action, (old self).state_of(command.layer), @state_of(command.layer))
  }

  claim if succeeds { has_right_form(command, old self, self) }
  claim if succeeds { has_right_tie(command, old self, self) }
  claim if succeeds { has_right_stack(command, old self, self) }

  // It leaves all else alone, and doesn't even move the clock of a follower of its own.
  claim @rate == old @rate and @now == old @now and identical(@templates, old @templates)
  claim every other: Text {
    if other != command.layer { is_layer_unchanged(other, old self, self) }
  }

  claim every other: Text {
    if other != command.layer { @state_of(other) == (old self).state_of(other) }
  } by {
    prove @time_for(other) == (old self).time_for(other)
    prove identical(@clock_of(other), (old self).clock_of(other))
  }

  // Whatever the command, it does none of these harms to any clock.
  claim every layer: Text, frame: Frames {
    spares_stopped_clock(layer, frame, command, old self, self)
  }

  claim every layer: Text { spares_started_clock(layer, command, old self, self) }
  claim every layer: Text { puts_no_time_back(layer, command, old self, self) }

  name = command.layer
  match command.action {
    :build(template) => {
      if @layers.has(name) { fail Refusal.layer_exists }
      if not @templates.has(template) { fail Refusal.no_such_template }
      @layers[name] = Layer { template }
    }
    :set_text(text) => @set_text(name, text)
    :set_clock(direction, preset) => @set_clock(name, direction, preset)
    :follow(leader, hides) => @follow(name, leader, hides)
    :unfollow => @retie(name, none)
    :reset(time) => @reset(name, time)
    :set_tenths(limit) => @set_tenths(name, limit)
    :start => @cue(name, is_started: true)
    :stop => @cue(name, is_started: false)
    :take_on => {
      if not @layers.has(name) { fail Refusal.no_such_layer }
      if not @on_air_since.has(name) { @on_air_since[name] = @now }
    }
    :take_off => {
      if not @layers.has(name) { fail Refusal.no_such_layer }
      @on_air_since.retain((other, _) => other != name)
    }
  }
}

fn Show.set_text(edit self, name: Str, text: Str) {
  if @ties.is_follower(name) or @ties.is_leader(name) { fail Refusal.clock_is_tied }
  if @is_under_way(name) { fail Refusal.clock_is_under_way }
  edit layer = @layers.get(name) else fail Refusal.no_such_layer
  layer.content = :text(text)
}

fn Show.set_clock(edit self, name: Str, direction: Direction, preset: Preset) {
  claim if succeeds {
    is_carried_out(:set_clock(direction, preset), (old self).state_of(name), @state_of(name))
  }

  claim moves_no_other_clock(name, old self, self)

  if @is_under_way(name) { fail Refusal.clock_is_under_way }
  var clock = MatchClock(direction, preset, @time_for(name))
  edit layer = @layers.get(name) else fail Refusal.no_such_layer
  if layer.content is :clock(earlier) { clock.take_over(earlier, @rate) }
  layer.content = :clock(clock)
}

fn Show.cue(edit self, name: Str, is_started: Bool) {
  claim if succeeds {
    is_carried_out(
      if is_started { :start } else { :stop },
      (old self).state_of(name),
      @state_of(name),
    )
  }

  claim moves_no_other_clock(name, old self, self)

  @clock_for(name).cue(is_started, @time_for(name))
}

fn Show.reset(edit self, name: Str, time: Preset?) {
  claim if succeeds {
    is_carried_out(:reset(time), (old self).state_of(name), @state_of(name))
  }

  claim moves_no_other_clock(name, old self, self)

  now = @time_for(name)
  edit clock = @clock_for(name)
  if not @ties.is_follower(name) { fail Refusal.not_a_follower }
  clock.reset(time, now)
}

fn Show.set_tenths(edit self, name: Str, limit: TenthsLimit?) {
  claim if succeeds {
    is_carried_out(:set_tenths(limit), (old self).state_of(name), @state_of(name))
  }

  claim moves_no_other_clock(name, old self, self)

  @clock_for(name).set_tenths(limit, @rate, @time_for(name))
}

fn Show.follow(edit self, name: Str, leader: Str, hides: Bool) {
  leading = @find_clock(leader) else fail Refusal.no_leading_clock
  if leader == name { fail Refusal.follows_itself }
  if @ties.is_follower(leader) { fail Refusal.leader_follows }
  if @ties.is_leader(name) { fail Refusal.has_followers }
  @retie(name, Tie { leader, offset: @now - leading.frames_played(@rate, @now), hides })
}

// A new tie has to begin at the output's present frame, as the time of a clock with no tie does.
fn Show.retie(edit self, name: Str, take tie: Tie?) {
  proved require if tie is some(new) {
    new.leader != name
      and @leader_of(new.leader) is none
      and not @has_followers(name)
      and @clock_of(new.leader) is some(leading)
      and new.offset + leading.frames_played(@rate, @now) == @now
  }

  claim @state_of(name) == (old self).state_of(name)
  claim moves_no_other_clock(name, old self, self)

  @clock_for(name).retime(@time_for(name), @now)
  @ties.set(name, tie)
}

// The clock that a command for this layer changes.
fn Show.clock_for(self, name: Str) -> edit MatchClock fails Refusal {
  edit layer = @layers.get(name) else fail Refusal.no_such_layer
  :clock(clock) = edit layer.content else fail Refusal.not_a_clock
  clock
}

fn Show.find_clock(self, name: Str) -> MatchClock? {
  layer = try @layers.get(name)
  :clock(clock) = layer.content else return none
  clock
}

fn Show.is_under_way(self, name: Str) -> Bool {
  @find_clock(name) is some(clock) and clock.is_under_way(@rate, @time_for(name))
}

// The present frame, in the time that this layer's clock keeps.
fn Show.time_for(self, name: Str) -> Frames {
  tie = @ties.by_follower.get(name) else return @now
  tie.offset + @leading_clock(tie).frames_played(@rate, @now)
}

fn Show.leading_clock(self, tie: Tie) -> MatchClock {
  @find_clock(tie.leader) else panic("a leader keeps its clock")
}

// A follower with `hide` is blank while it can't run out before its leader does. This compares
// frames, since two values that change on different frames would make it flicker.
fn Show.is_hidden(self, name: Str, clock: MatchClock) -> Bool {
  proved require @clock_of(name) == clock
  claim never panics

  @ties.by_follower.get(name) is some(tie)
    and tie.hides
    and clock.frames_left(@rate, @time_for(name)) is some(own)
    and @leading_clock(tie).frames_left(@rate, @now) is some(leaders)
    and own > leaders
}

// Returns the layers that are on air now, from the bottom of the stack to the top.
pub fn Show.on_air(self) -> List<LayerState> {
  claim result.map(state => state.name) == @stack()
  claim result.all_distinct(state => state.name)

  // A clock's layer has its face, unless it's hidden, and the frames that it has run. Any other
  // has its own text and the frames since it went on air.
  claim every state in result {
    @layers.get(state.name) is some(layer)
      and @on_air_since.get(state.name) is some(since)
      and state.template == layer.template
      and match layer.content {
        :clock(_) => @state_of(state.name) is some(clock)
          and state.text == if @should_hide(state.name) { "" } else { clock.face.text() }
          and state.frame == clock.frames_run
        :text(fixed) => state.text == fixed and state.frame == @now - since
      }
  }

  @on_air_since.map((name, since) => {
    layer = @layers.get(name) else panic("only a layer that was built goes on air")
    (text, frame) = match layer.content {
      :text(fixed) => (copy fixed, @now - since)
      :clock(clock) => {
        now = @time_for(name)
        shown = if @is_hidden(name, clock) { "" } else { clock.face(@rate, now).text() }
        (shown, clock.frames_run(now))
      }
    }

    LayerState { name, template: layer.template, text, frame }
  })
}
