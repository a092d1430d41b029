// Brings the renderer into line with the show, a frame at a time, and again after a crash.

part playout_terms

import tasks
import ./renderer { Graphics, Renderer }
import ./shows { LayerState }

// A call was refused or not answered in time, so what the renderer holds is no longer known.
data OutOfStep {}

pub type Playout {
  held: List<LayerState>? = none,  // What the renderer has on air, if that's known.
}
  claim if @held is some(layers) { layers.all_distinct(layer => layer.name) }

pub fn Playout.new() -> Playout {
  claim result.held is none

  Playout {}
}

// If the renderer's layers aren't known, as after a crash, waits for it to start and empties it.
// That can take a while, so call this before working out what to draw.
pub fn Playout.recover(edit self, renderer: Renderer) {
  // The layers become known again only by a reset that the renderer has accepted.
  claim if old @held is none and @held is some(held) {
    held.is_empty() and Renderer.reset returned :ok
  }

  // A renderer that's working is left alone, so viewers see no blink.
  claim if old @held is not none { @held == old @held and Renderer.reset never called }
  claim never uses Graphics except [Renderer.reset]

  if @held is not none { return }
  is_empty = tasks.isolated(() => renderer.reset() is :ok) catch _ { false }
  if is_empty { @held = List() }
}

// Returns the picture of these layers, or none if the renderer has crashed or hung and isn't back.
pub fn Playout.draw(edit self, renderer: Renderer, take wanted: List<LayerState>) -> Text? {
  proved require wanted.all_distinct(layer => layer.name)
  claim @held == if result is none { none } else { some(wanted) }

  // Nothing is sent to a renderer whose layers aren't known, until `recover` has emptied it.
  claim before draw_frame(_, held, layers) { old @held == some(held) and layers == wanted }
  claim draw_frame.calls.size <= 1
  claim if result is some(picture) { draw_frame returned picture }
  claim never uses Graphics except [draw_frame]

  held = try @held.take()

  // A crash in the middle of a call is a panic here. One between calls gets the next one refused.
  picture = tasks.isolated(() => draw_frame(renderer, held, wanted)) catch _ { return none }
  @held = wanted
  picture
}

// Changes the renderer's layers from `held` to `wanted`, and returns its picture. It only draws at
// the end, so viewers never see part of a change.
fn draw_frame(renderer: Renderer, held: [LayerState], wanted: [LayerState]) -> Text {
  proved require held.all_distinct(layer => layer.name), wanted.all_distinct(layer => layer.name)

  // When it draws, the renderer has just the wanted layers on air, in their order, and each has its
  // template, its text and its frame.
  claim before Renderer.draw(_) {
    is_all_accepted() and names_on_air(held) == wanted.map(layer => layer.name)
  }

  claim before Renderer.draw(_) {
    every layer in wanted {
      has_template(layer, held) and has_text(layer, held) and has_frame(layer, held)
    }
  }

  // No call undoes an earlier one. The two claims above count on that, and don't order the calls.
  claim before Renderer.take_off(layer: name) { Renderer.take_on(layer: name) never called }
  claim before Renderer.build(layer: name) { is_untouched(name) }

  // The renderer is left as it was drawn, and only a refused or unanswered call loses the picture.
  claim after Renderer.draw(_) returned _ { is_left_alone() }
  claim if succeeds {
    last Renderer.draw returned :ok(picture) and picture == result
  }

  claim succeeds == is_all_accepted()

  // On an empty renderer, every layer goes on air, from the bottom up, and stays there.
  claim if succeeds and held.is_empty() { layers_taken_on() == wanted.map(layer => layer.name) }
  claim Renderer.take_off.calls.size <= held.size and Renderer.reset never called

  // No layer goes on air until it has been built, and given its text and its frame.
  claim before Renderer.take_on(layer: name) { is_prepared(name, wanted) }

  // Building a layer wipes its text, so the text has to come after that.
  claim before Renderer.take_on(_, _) {
    after Renderer.build(layer: built) returned _ { Renderer.set_text(layer: built) returned :ok }
  }

  // A layer can only go on top, so all those above the first difference go on air again.
  kept = shared_depth(held, wanted)
  for at, layer in held[kept..] {
    // Names are distinct, so taking one layer off moves no other.
    invariant every depth in 0..held.size {
      is_unmoved(held[depth].name) != (kept <= depth < kept + at)
    }

    if renderer.take_off(layer.name) is not :ok { fail OutOfStep {} }
  }

  for depth in 0..kept {
    invariant is_done_up_to(depth, held, wanted)

    update(renderer, held[depth], wanted[depth])
  }

  for at, layer in wanted[kept..] {
    invariant is_done_up_to(kept + at, held, wanted)
    invariant layers_taken_on() == wanted[kept..kept + at].map(state => state.name)

    // Nor does putting one on move any of those that were kept.
    invariant every depth in 0..kept { is_unmoved(held[depth].name) }

    put_on_air(renderer, layer)
  }

  // Of the layers that were held, just the bottom `kept` have stayed.
  spec names = held.map(layer => layer.name)
  prove names.filter(name => is_unmoved(name)) == names[..kept] by {
    filter_all(names[..kept], name => is_unmoved(name))
    filter_none(names[kept..], name => is_unmoved(name))
  }

  :ok(picture) = renderer.draw() else fail OutOfStep {}
  picture
}

// Counts the layers at the bottom that are the same in both stacks.
fn shared_depth(a: [LayerState], b: [LayerState]) -> Size {
  claim result <= a.size and result <= b.size
  claim every at in 0..result {
    a[at].name == b[at].name and a[at].template == b[at].template
  }

  var depth = 0
  while depth < min(a.size, b.size) and a[depth].is_same_layer(b[depth]) { depth += 1 }
  depth
}

fn update(renderer: Renderer, held: LayerState, wanted: LayerState) {
  if wanted.text != held.text and renderer.set_text(wanted.name, wanted.text) is not :ok {
    fail OutOfStep {}
  }

  if wanted.frame != held.frame and renderer.set_frame(wanted.name, wanted.frame) is not :ok {
    fail OutOfStep {}
  }
}

fn put_on_air(renderer: Renderer, layer: LayerState) {
  if renderer.build(layer.name, layer.template) is not :ok { fail OutOfStep {} }
  if renderer.set_text(layer.name, layer.text) is not :ok { fail OutOfStep {} }
  if renderer.set_frame(layer.name, layer.frame) is not :ok { fail OutOfStep {} }
  if renderer.take_on(layer.name) is not :ok { fail OutOfStep {} }
}
