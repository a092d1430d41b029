// These tests call the real C library, to load templates and to try each of its calls. What it does
// with a long text is in room.tests and cuts.tests.

pub const basketball: Str = embed "../examples/basketball.cg"

test "the example's templates load" {
  expect Renderer.open(basketball).template_names()
    == ["home", "away", "game_clock", "shot_clock", "sponsor", "alert"]
}

test "lines may end in CR LF, and the last needn't end" {
  expect Renderer.open("screen 9 1\r\ntemplate a 0 0 left\r\n\tstep 1 \"\"").template_names()
    == ["a"]
}

test "a file may begin with the byte-order mark that some editors add" {
  expect Renderer.open("\u{feff}{basketball}").template_names().size == 6
}

fn load_error(file: Str) -> Text {
  _ = Renderer.open(file) catch e { return "{e.line}: {e.message}" }
  "none"
}

test "a wrong screen or template line is reported with its number" {
  for (file, error) in [
    ("", "1: the file ends with no template"),
    ("\nlayer", "2: expected screen, template or step"),
    ("screen 9\0 1", "1: the line has a zero byte"),
    ("screen 0 1", "1: expected screen COLUMNS ROWS, each from 1 to 1000"),
    ("screen 9 99999999999999999999", "1: expected screen COLUMNS ROWS, each from 1 to 1000"),
    ("screen 9 1\nscreen 9 1", "2: there's a screen line already"),
    ("template a 0 0 left", "1: the screen line has to come first"),
    ("screen 9 1\ntemplate a 0 -1 left", "2: expected template NAME COLUMN ROW left|center|right"),
    ("screen 9 1\ntemplate a 0 0 top", "2: expected template NAME COLUMN ROW left|center|right"),
    ("screen 9 1\ntemplate a 9 0 left", "2: that place is off the screen"),
    ("screen 9 1\ntemplate a 0 1 left", "2: that place is off the screen"),
    ("screen 9 1\nstep 1 \"x\"", "2: a step has to follow a template line"),
  ] {
    expect load_error(file) == error
  }
}

test "a template's steps are checked" {
  bad_step = `3: expected step FRAMES "ART", with at least 1 frame`
  for (rest, error) in [
    ("", "3: the last template has no step"),
    ("template b 0 0 left", "3: the template before this one has no step"),
    ("step 1 \"x\"\ntemplate a 0 0 left", "4: there's a template with that name already"),
    ("step 1 \"a\tb\"", "3: the art has a control character"),
    (`step 0 "x"`, bad_step),
    (`step 1`, bad_step),
    (`step 1 "`, bad_step),
    (`step 1 x"x"`, bad_step),
    (`step 1 "x" y`, bad_step),
  ] {
    expect load_error("screen 9 1\ntemplate a 0 0 left\n{rest}") == error
  }
}

pub const small = """
  screen 10 2
  template left 0 0 left
    step 1 "[_____]"
  template center 0 0 center
    step 1 "[_____]"
  template right 0 0 right
    step 1 "[_____]"
  template badge 2 0 left
    step 1 "< >"
  template spinner 7 1 left
    step 2 "/_"
    step 3 "-_"
  """

// Returns a renderer that has loaded these templates, and has an empty screen.
pub fn ready(templates: Str) -> Renderer {
  renderer = Renderer.open(templates)
  expect renderer.reset() is :ok
  renderer
}

pub fn air(renderer: Renderer, layer: Str, template: Str, text: Str) {
  expect renderer.build(layer, template) is :ok and renderer.set_text(layer, text) is :ok
  expect renderer.take_on(layer) is :ok
}

pub fn drawn(renderer: Renderer) -> Text {
  :ok(picture) = renderer.draw() else panic("it draws")
  picture
}

test "text is aligned in its field, a character to a cell" {
  (template, row) = each(("left", "[Mál  ]"), ("center", "[ Mál ]"), ("right", "[  Mál]"))
  renderer = ready(small)
  air(renderer, "name", template, "Mál")
  expect drawn(renderer) == "{row}\n\n"
}

test "the layer that went on air last is on top" {
  renderer = ready(small)
  air(renderer, "name", "left", "abcde")
  air(renderer, "badge", "badge", "no field")
  expect drawn(renderer) == "[a< >e]\n\n"
  expect renderer.take_on("name") is :ok and drawn(renderer) == "[abcde]\n\n"
  expect renderer.take_off("name") is :ok and drawn(renderer) == "  < >\n\n"
}

test "a layer that's built again is off air, with no text" {
  renderer = ready(small)
  air(renderer, "name", "left", "abc")
  expect renderer.build("name", "right") is :ok and drawn(renderer) == "\n\n"
  expect renderer.take_on("name") is :ok and drawn(renderer) == "[     ]\n\n"
}

test "a layer's frame chooses the step of its looping animation" {
  renderer = ready(small)
  air(renderer, "sponsor", "spinner", "x")
  for (frame, art) in [(0, "/"), (1, "/"), (2, "-"), (4, "-"), (5, "/"), (1 << 47, "-")] {
    expect renderer.set_frame("sponsor", frame) is :ok
    expect drawn(renderer) == "\n       {art}x\n"
  }
}

test "names that the renderer doesn't know are refused" {
  renderer = ready(small)
  expect renderer.build("a", "nothing") is :failed(:no_such_template)
  expect renderer.set_text("a", "") is :failed(:no_such_layer)
  expect renderer.set_frame("a", 0) is :failed(:no_such_layer)
  expect renderer.take_on("a") is :failed(:no_such_layer)
  expect renderer.take_off("a") is :failed(:no_such_layer)
}

test "a new renderer refuses everything until it's reset" {
  renderer = Renderer.open(small)
  expect renderer.build("a", "left") is :failed(:needs_reset)
  expect renderer.set_text("a", "") is :failed(:needs_reset)
  expect renderer.set_frame("a", 0) is :failed(:needs_reset)
  expect renderer.take_on("a") is :failed(:needs_reset)
  expect renderer.take_off("a") is :failed(:needs_reset)
  expect renderer.draw() is :failed(:needs_reset)
}

test "a reset drops every layer" {
  renderer = ready(small)
  air(renderer, "name", "left", "abc")
  expect renderer.reset() is :ok and drawn(renderer) == "\n\n"
}

// Playout's claims take it that each call does this to its own layer, and nothing to the others.
// The templates are staggered, so that a picture shows which layers cover which.
const staggered = """
  screen 8 1
  template far 0 0 left
    step 1 "f_..."
    step 2 "F_..."
  template near 3 0 left
    step 1 "n_---"
    step 2 "N_---"
  """

table Design | column: Size | letter: Str | rest: Str {
  far        | 0            | "f"         | "..."
  near       | 3            | "n"         | "---"
}

type Name = a | b | c
type Digit = Int where 0 <= it <= 9
type Call = build(Design) | set_text(Digit) | set_frame(u32) | take_on | take_off
data ModelLayer { design: Design, text: Text = " ", frame: u32 = 0 }

fn painted(layers: Map<Name, ModelLayer>, stack: [Name]) -> Text {
  var row = " ".repeat(8)
  for name in stack {
    ModelLayer { design, text, frame } = layers[name]
    letter = if frame % 3 == 0 { copy design.letter } else { design.letter.upper_ascii() }
    row = "{row[..design.column]}{letter}{text}{design.rest}{row[design.column + 5..]}"
  }

  "{row.trim_end()}\n"
}

test "any run of calls leaves the picture that a plain model has" (calls: List<(Name, Call)>) {
  renderer = ready(staggered)
  var layers = Map<Name, ModelLayer>(), stack = List<Name>()

  // Layer c isn't built yet, so that some calls are refused.
  opening: List<(Name, Call)> = [
    (:a, :build(:far)),
    (:b, :build(:near)),
    (:a, :take_on),
    (:b, :take_on),
  ]
  for (name, call) in opening + calls {
    is_accepted = match call {
      :build(design) => renderer.build(name.name, design.name) is :ok
      :set_text(digit) => renderer.set_text(name.name, "{digit}") is :ok
      :set_frame(frame) => renderer.set_frame(name.name, frame) is :ok
      :take_on => renderer.take_on(name.name) is :ok
      :take_off => renderer.take_off(name.name) is :ok
    }

    expect is_accepted == (call is :build(_) or layers.has(name))
    if is_accepted {
      if call is :build(_) | :take_on | :take_off { stack.retain(other => other != name) }
      match call {
        :build(design) => layers[name] = ModelLayer { design }
        :set_text(digit) => layers[name].text = "{digit}"
        :set_frame(frame) => layers[name].frame = frame
        :take_on => stack.push(name)
        :take_off => {}
      }
    }

    expect drawn(renderer) == painted(layers, stack)
  }
}
