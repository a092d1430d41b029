// These tests draw with the real C library.

// The layers overlap, so a picture shows their order as well as their texts and frames.
const templates = """
  screen 12 1
  template long 0 0 left
    step 1 "a_.........."
    step 1 "A_.........."
  template middle 2 0 left
    step 1 "b_------"
    step 1 "B_------"
  template short 4 0 left
    step 1 "c_=="
    step 1 "C_=="
  """

fn layer(name: Str, text: Str, frame: u8) -> LayerState {
  LayerState { name, template: name, text, frame }
}

test "a frame sends only what has changed" {
  renderer = Renderer.open(templates)
  first = [layer("long", "1", 0), layer("short", "2", 0)]
  second = [layer("long", "1", 1), layer("short", "3", 0)]
  expect draw_frame(renderer, [], first) == "a1..c2==....\n"
  expect draw_frame(renderer, first, second) == "A1..c3==....\n"
  expect Renderer.take_on.calls.size == 2
  expect Renderer.set_text.calls.size == 3 and Renderer.set_frame.calls.size == 3
}

test "taking a layer off leaves the others in their order" {
  renderer = Renderer.open(templates)
  all = [layer("long", "1", 0), layer("middle", "2", 0), layer("short", "3", 0)]
  expect draw_frame(renderer, [], all) == "a1b2c3==--..\n"
  expect draw_frame(renderer, all, [all[0], all[2]]) == "a1..c3==....\n"
}

table Template | column: Size | art: Str {
  long         | 0            | "a_.........."
  middle       | 2            | "b_------"
  short        | 4            | "c_=="
}

data Placement { template: Template, digit: u8, frame: u8 }

fn stack_of(placements: [Placement]) -> List<LayerState> {
  var stack = List<LayerState>()
  for each_one in placements {
    name = each_one.template.name
    if stack.any(other => other.name == name) { continue }
    stack.push(layer(name, "{each_one.digit % 10}", each_one.frame))
  }

  stack
}

// Paints the layers from the bottom up, with no renderer.
fn painted(stack: [LayerState]) -> Text {
  var row = " ".repeat(12)
  for state in stack {
    template = Template.from_name(state.template) else panic("it's one of the three")
    art = template.art.replace("_", state.text)
    step = if state.frame % 2 == 0 { art } else { art.upper_ascii() }
    row = "{row[..template.column]}{step}{row[template.column + step.size..]}"
  }

  "{row.trim_end()}\n"
}

test "each picture is the wanted one, whatever came before" (frames: List<List<Placement>>) {
  renderer = Renderer.open(templates)
  var held = List<LayerState>()
  for placements in frames {
    wanted = stack_of(placements)
    expect draw_frame(renderer, held, wanted) == painted(wanted)
    held = wanted
  }
}
