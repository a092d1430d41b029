// The whole keeper beside a model, which is ticked a frame at a time and shares no code with it.

import sim
import tasks
import server/scenarios
import ../main { start_match, with_keeper }
import ../renderer { Graphics }
import ./fakes { FakeGraphics }

with scenarios, Graphics = FakeGraphics()

type Name = game | shot | score

type Order =
  | start
  | stop
  | on
  | off
  | count_up(u8)
  | count_down(u8)
  | text(u8)
  | follow(Name, hides: Bool)
  | unfollow
  | reset(u8?)
  | tenths(u8?)
  | mistype

type Step = send(Name, Order) | wait(u8) | crash
type Steps = List<Step> where it.size <= 40

// A layer that's ticked a frame at a time, at 25 a second. `change` is 0 if it has no clock.
data ModelLayer {
  value: Int,
  change: Int = 0,
  is_started: Bool = false,
  run: Int = 0,
  aired: Int = 0,
  set_to: Int = 0,
  leader: Name? = none,
  hides: Bool = false,
  tenths_below: Int = 0,
  last_shown: Int? = none,  // In tenths. It's none for a clock that has just been set.
}

fn ModelLayer.is_time_up(self) -> Bool { @change < 0 and @value == 0 }

fn ModelLayer.frames_to_zero(self) -> Int {
  if @value == 0 { 0 } else { @value * 25 - @run % 25 }
}

fn ModelLayer.tenths_left(self) -> Int { max(@value * 10 - @run % 25 * 10 / 25, 0) }

// A countdown also shows tenths if its own form would be more time than it last showed.
fn ModelLayer.shows_tenths(self) -> Bool {
  would_go_back = @last_shown is some(tenths) and @value * 10 > tenths
  @change < 0 and (@tenths_left() < @tenths_below * 10 or would_go_back)
}

fn ModelLayer.note_shown(edit self) {
  @last_shown = if @shows_tenths() { @tenths_left() } else { @value * 10 }
}

data Model { layers: List<ModelLayer>, stack: List<Name>, refused: Int = 0 }

fn line_for(name: Name, order: Order) -> Text {
  match order {
    :start => "start {name.name}\n"
    :stop => "stop {name.name}\n"
    :on => "on {name.name}\n"
    :off => "off {name.name}\n"
    :count_up(value) => "clock {name.name} up {value}\n"
    :count_down(value) => "clock {name.name} down {value}\n"
    :text(value) => "text {name.name} {value}\n"
    :follow(leader, false) => "follow {name.name} {leader.name}\n"
    :follow(leader, true) => "follow {name.name} {leader.name} hide\n"
    :unfollow => "unfollow {name.name}\n"
    :reset(none) => "reset {name.name}\n"
    :reset(some(value)) => "reset {name.name} {value}\n"
    :tenths(none) => "tenths {name.name} off\n"
    :tenths(some(limit)) => "tenths {name.name} {limit}\n"
    :mistype => "off {name.name} now\n"
  }
}

fn Model.obey(edit self, name: Name, order: Order) {
  leads = @layers.any(other => other.leader == name)
  can_lead = @layers.map(other => other.change != 0 and other.leader is none)
  edit layer = @layers[Int(name)]
  is_replaceable = not layer.is_started or layer.is_time_up()
  match order {
    :start | :stop if layer.change != 0 => layer.is_started = order is :start
    :count_up(value) | :count_down(value) if is_replaceable => {
      change = if order is :count_up(_) { 1 } else { -1 }
      layer = ModelLayer { ..layer, value, set_to: value, change, run: 0, last_shown: none }
      layer.is_started = false
    }
    :text(value) if is_replaceable and not leads and layer.leader is none => {
      layer = ModelLayer { value, aired: layer.aired }
    }
    :follow(leader, hides)
        if layer.change != 0 and can_lead[Int(leader)] and leader != name and not leads => {
      layer = ModelLayer { ..layer, leader, hides }
    }
    :unfollow if layer.change != 0 => layer.leader = none
    :reset(time) if layer.leader is not none => {
      layer = ModelLayer { ..layer, value: time.map(value => Int(value)) else layer.set_to, run: 0 }
      layer.last_shown = none
    }
    :tenths(none) if layer.change != 0 => layer.tenths_below = 0
    :tenths(some(limit)) if layer.change != 0 and 1 <= limit <= 60 => layer.tenths_below = limit
    :on => if not @stack.has(name) {
      @stack.push(name)
      layer.aired = 0
    }
    :off => @stack.retain(other => other != name)
    else => @refused += 1
  }

  layer.note_shown()
}

fn Model.tick(edit self) {
  is_playing = @layers.map(layer => layer.is_started and not layer.is_time_up())
  for edit layer in @layers {
    layer.aired += 1
    if not layer.is_started { continue }
    if layer.leader is some(leader) and not is_playing[Int(leader)] { continue }
    layer.run += 1
    if layer.run % 25 == 0 { layer.value = max(layer.value + layer.change, 0) }
    layer.note_shown()
  }
}

fn Model.text_of(self, layer: ModelLayer) -> Text {
  if layer.hides and layer.leader is some(name) {
    leader = @layers[Int(name)]
    if layer.change < 0 and leader.change < 0 and layer.frames_to_zero() > leader.frames_to_zero() {
      return ""
    }
  }

  tenths = layer.tenths_left()
  if layer.shows_tenths() { "{tenths / 10}.{tenths % 10}" } else { "{layer.value}" }
}

fn Model.picture(self) -> Text { @stack.map(name => @text_of(@layers[Int(name)])).join(" ") }

fn Model.frames(self) -> List<(Text, Int?)> {
  @stack.map(name => {
    layer = @layers[Int(name)]
    (copy name.name, some(if layer.change == 0 { layer.aired } else { layer.run }))
  })
}

// Few random runs would get as far as two running countdowns that are tied and nearly over.
const last_seconds: List<Step> = [
  :send(:game, :stop),
  :send(:game, :count_down(4)),
  :send(:shot, :follow(:game, hides: true)),
  :send(:game, :start),
  :send(:shot, :start),
]

// Nor would many take the tenths from a clock that's partway through a second.
const last_tenths: List<Step> = [
  :send(:game, :tenths(60)),
  :send(:shot, :tenths(3)),
  :wait(5),
  :send(:shot, :tenths(none)),
]

// Nor would many go on from two countdowns that have run out, and that nobody has stopped.
const time_up: List<Step> = [:wait(60), :wait(60)]

test "through any commands and crashes, the picture is a plain model's" (steps: Steps) {
  set_time_limit(120s)

  opening = each(List<Step>(), last_seconds, last_seconds + last_tenths, last_seconds + time_up)

  // A task that resumes late can be in the next frame, which the model can't know.
  sim.set_max_delay(0s)
  with_keeper(() => {
    keeper = start_match("", "up 0")
    keeper.type_text("layer shot clock\nclock shot down 3\non shot\n")
    keeper.type_text("layer score sponsor\ntext score 0\non score\n")
    var model = Model {
      layers: [
        ModelLayer { value: 0, change: 1, is_started: true },
        ModelLayer { value: 3, set_to: 3, change: -1 },
        ModelLayer { value: 0 },
      ],
      stack: [:game, :shot, :score],
    }

    for step in opening + steps + [:wait(25)] {
      match step {
        :send(name, order) => {
          keeper.type_text(line_for(name, order))
          model.obey(name, order)
        }
        :wait(count) => {
          frames = 2 + Int(count) % 64  // A blink is over in two frames.
          for _ in 0..frames { model.tick() }
          _ = tasks.sleep(40ms * frames)
          expect keeper.stdout().ends_with("\n{model.picture()}\n")
          expect Graphics.on_air.map(
            name => (copy name, Graphics.frames.get(name).map(frame => Int(frame)))
          ) == model.frames()
        }
        :crash => Graphics.crash()
      }
    }

    keeper.close_input()
    expect keeper.wait_for_exit(1s) == if model.refused > 0 { 1 } else { 0 }
    expect keeper.stderr().count("\n") == model.refused
  })
}
