// The C renderer in cg/, which runs in a process of its own. renderer.c answers the port.

import ./frames { Frames }

pub foreign type Renderer

pub data BadTemplates { line: Size, message: Text }

pub type Refusal = needs_reset | no_such_template | no_such_layer

// A renderer that leaves a call unanswered for this long has hung, which counts as a crash.
pub const answer_limit = 1s

// The operations that draw say `within`, so that cues are still read while the renderer is busy.
// They take `self` and not `edit self`, so that a task that's isolated from a crash can call them.
pub port Graphics {
  // This takes the template file's contents and not its path. The call is repeated after a crash,
  // and has to load the same templates even if the file has changed since.
  Renderer.open(template_file: Str) -> Renderer fails BadTemplates
  Renderer.template_names(self) readonly -> List<Text>

  // Drops every layer. Until its first reset, a renderer refuses all the calls below. That's how
  // a crash between two calls is noticed, since the next one just finds a new, empty renderer.
  // It has no time limit of its own, since after a crash it waits for the templates to load.
  Renderer.reset(self) within forever -> ok | failed(Refusal)

  // The new layer is off air, and replaces any that has its name.
  Renderer.build(self, layer: Str, template: Str) within answer_limit -> ok | failed(Refusal)
    require not layer.has(0) and not template.has(0)

  Renderer.set_text(self, layer: Str, text: Str) within answer_limit -> ok | failed(Refusal)
    require not layer.has(0) and not text.has(0)

  Renderer.set_frame(self, layer: Str, frame: Frames) within answer_limit -> ok | failed(Refusal)
    require not layer.has(0)

  // The layer goes on top of the others.
  Renderer.take_on(self, layer: Str) within answer_limit -> ok | failed(Refusal)
    require not layer.has(0)

  Renderer.take_off(self, layer: Str) within answer_limit -> ok | failed(Refusal)
    require not layer.has(0)

  Renderer.draw(self) readonly within answer_limit -> ok(Text) | failed(Refusal)
}
