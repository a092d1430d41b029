// These tests draw with the real C library. A test can't outlive that really crashing, so
// test/crashes.py does the killing, and these stand in for what the keeper sees of it.

import sim
import ./renderer { Refusal }

// The layers overlap, so a picture shows their order as well as their texts and frames.
const templates = """
  screen 12 1
  template long 0 0 left
    step 1 "a_.........."
    step 1 "A_.........."
  template middle 2 0 left
    step 1 "b_------"
    step 1 "B_------"
  template short 4 0 left
    step 1 "c_=="
    step 1 "C_=="
  """

fn layer(name: Str, text: Str, frame: u8) -> LayerState {
  LayerState { name, template: name, text, frame }
}

fn Playout.show(edit self, renderer: Renderer, wanted: [LayerState]) -> Text? {
  @recover(renderer)
  @draw(renderer, wanted)
}

test "a frame sends only what has changed" {
  renderer = Renderer.open(templates)
  var playout = Playout()
  first = [layer("long", "1", 0), layer("short", "2", 0)]
  second = [layer("long", "1", 1), layer("short", "3", 0)]
  expect playout.show(renderer, first) == "a1..c2==....\n"
  expect playout.show(renderer, second) == "A1..c3==....\n"
  expect Renderer.take_on.calls.size == 2
  expect Renderer.set_text.calls.size == 3 and Renderer.set_frame.calls.size == 3
}

test "taking a layer off leaves the others in their order" {
  renderer = Renderer.open(templates)
  var playout = Playout()
  all = [layer("long", "1", 0), layer("middle", "2", 0), layer("short", "3", 0)]
  expect playout.show(renderer, all) == "a1b2c3==--..\n"
  expect playout.show(renderer, [all[0], all[2]]) == "a1..c3==....\n"
}

test "a layer that keeps its name and place is built again if its template changes" {
  renderer = Renderer.open(templates)
  var playout = Playout()
  first = layer("long", "1", 0)
  expect playout.show(renderer, [first]) == "a1..........\n"
  expect playout.show(renderer, [LayerState { ..first, template: "short" }]) == "    c1==\n"
}

table Template | column: Size | art: Str {
  long         | 0            | "a_.........."
  middle       | 2            | "b_------"
  short        | 4            | "c_=="
}

data Placement { template: Template, digit: u8, frame: u8 }

fn stack_of(placements: [Placement]) -> List<LayerState> {
  var stack = List<LayerState>()
  for each_one in placements {
    name = each_one.template.name
    if stack.any(other => other.name == name) { continue }
    stack.push(layer(name, "{each_one.digit % 10}", each_one.frame))
  }

  stack
}

// Paints the layers from the bottom up, with no renderer.
fn painted(stack: [LayerState]) -> Text {
  var row = " ".repeat(12)
  for state in stack {
    template = Template.from_name(state.template) else panic("it's one of the three")
    art = template.art.replace("_", state.text)
    step = if state.frame % 2 == 0 { art } else { art.upper_ascii() }
    row = "{row[..template.column]}{step}{row[template.column + step.size..]}"
  }

  "{row.trim_end()}\n"
}

test "each picture is the wanted one, whatever came before" (frames: List<List<Placement>>) {
  renderer = Renderer.open(templates)
  var playout = Playout()
  for placements in frames {
    wanted = stack_of(placements)
    expect playout.show(renderer, wanted) == painted(wanted)
  }
}

// The calls at which a crash can come to light.
type Call = take_off | build | set_text | set_frame | take_on | draw

fn refuse_next(call: Call, refusal: Refusal = :needs_reset) {
  match call {
    :take_off => Renderer.take_off.answer_next(:failed(refusal))
    :build => Renderer.build.answer_next(:failed(refusal))
    :set_text => Renderer.set_text.answer_next(:failed(refusal))
    :set_frame => Renderer.set_frame.answer_next(:failed(refusal))
    :take_on => Renderer.take_on.answer_next(:failed(refusal))
    :draw => Renderer.draw.answer_next(:failed(refusal))
  }
}

test "after a restart, the layers are back in their order, each with its text set first" {
  renderer = Renderer.open(templates)
  var playout = Playout()
  expect playout.show(renderer, [layer("long", "1", 0), layer("short", "1", 0)]) is not none

  refuse_next(each(Call.all), each(Refusal.all))
  expect playout.show(renderer, [layer("long", "2", 1), layer("middle", "2", 1)]) is none
  calls_before = Renderer.take_on.calls.size
  wanted = [layer("long", "3", 2), layer("middle", "4", 3), layer("short", "5", 4)]
  expect playout.show(renderer, wanted) == "a3B4c5==--..\n"

  expect Renderer.take_on.calls[calls_before..].map(call => call.args.layer)
    == ["long", "middle", "short"]
  expect before Renderer.take_on(layer: name) {
    after Renderer.reset returned :ok { Renderer.set_text(layer: name) returned :ok }
  }
}

test "a restore whose reset is refused goes no further" {
  renderer = Renderer.open(templates)
  var playout = Playout()
  Renderer.reset.answer_next(:failed(each(Refusal.all)))
  expect playout.show(renderer, [layer("long", "1", 0)]) is none
  expect Renderer.take_on never called
}

type CrashingReset {}

CrashingReset is Graphics {
  forward open, template_names, build, set_text, set_frame, take_on, take_off, draw

  fn reset(self, _: Renderer) -> Renderer.reset { panic("the library's process ended") }
}

test "a renderer that crashes as it's emptied is emptied again, before any layer goes back" {
  sim.allow_panics(1)
  renderer = Renderer.open(templates)
  var playout = Playout()
  expect playout.show(renderer, [layer("long", "1", 0)]) is not none
  refuse_next(:draw)
  expect playout.show(renderer, [layer("long", "1", 0)]) is none
  with Graphics = CrashingReset {} {
    expect playout.show(renderer, [layer("short", "2", 0)]) is none
  }

  expect playout.show(renderer, [layer("short", "2", 0)]) == "    c2==\n"
}

// Crashes as the top layer goes on air, with the others already there.
type CrashingGraphics {}

CrashingGraphics is Graphics {
  forward open, template_names, reset, build, set_text, set_frame, take_off, draw

  fn take_on(self, target: Renderer, name: Str) -> Renderer.take_on {
    if name == "short" { panic("the library's process ended") }
    target.take_on(name)
  }
}

test "the renderer may crash again while it's being restored" {
  sim.allow_panics(2)
  renderer = Renderer.open(templates)
  var playout = Playout()
  stack = [layer("long", "1", 0), layer("middle", "2", 0), layer("short", "3", 0)]
  expect playout.show(renderer, stack[..1]) is not none
  with Graphics = CrashingGraphics {} {
    expect playout.show(renderer, stack) is none
    expect playout.show(renderer, stack) is none
  }

  expect playout.show(renderer, [stack[2]]) == "    c3==\n"
  expect playout.show(renderer, stack) == "a1b2c3==--..\n"
}

test "whichever calls or replies are lost, a picture is right or there's none" {
  renderer = Renderer.open(templates)
  var playout = Playout()
  all = [layer("long", "1", 0), layer("middle", "2", 0), layer("short", "3", 0)]
  last = [layer("long", "4", 1), layer("short", "5", 1)]
  simulate(() => {
    for wanted in [copy all[..], copy all[1..], copy all[..], copy last[..]] {
      if playout.show(renderer, wanted) is some(picture) { expect picture == painted(wanted) }
    }
  })

  expect playout.show(renderer, last) == painted(last)
}
