// The terms of playout's claims. Each is about the calls that one frame has made so far.

part of playout

spec fn is_prepared(name: Str, wanted: [LayerState]) -> Bool {
  any state in wanted {
    state.name == name
      and last Renderer.build(_, state.name, state.template) returned :ok
      and last Renderer.set_text(_, state.name, state.text) returned :ok
      and last Renderer.set_frame(_, state.name, state.frame) returned :ok
  }
}

spec fn layers_taken_on() -> List<Text> { Renderer.take_on.calls.map(call => call.args.layer) }

spec fn is_all_accepted() -> Bool {
  (every Renderer.build(_) returned answer { answer is :ok })
    and (every Renderer.set_text(_) returned answer { answer is :ok })
    and (every Renderer.set_frame(_) returned answer { answer is :ok })
    and (every Renderer.take_on(_) returned answer { answer is :ok })
    and (every Renderer.take_off(_) returned answer { answer is :ok })
    and (every Renderer.draw(_) returned answer { answer is :ok(_) })
}

spec fn is_left_alone() -> Bool {
  Renderer.build never called
    and Renderer.set_text never called
    and Renderer.set_frame never called
    and Renderer.take_on never called
    and Renderer.take_off never called
}

spec fn is_untouched(name: Text) -> Bool {
  Renderer.set_text(layer: name) never called
    and Renderer.set_frame(layer: name) never called
    and Renderer.take_on(layer: name) never called
}

// The layers below `done` have their texts and frames, and the rest haven't been started on.
spec fn is_done_up_to(done: Int, held: [LayerState], wanted: [LayerState]) -> Bool {
  every depth in 0..wanted.size {
    if depth < done {
      has_text(wanted[depth], held) and has_frame(wanted[depth], held)
    } else {
      is_untouched(wanted[depth].name)
    }
  }
}

// The terms below say what a renderer that had `held` on air has now, if it does what cg/cg.h says.

spec fn is_unmoved(name: Text) -> Bool {
  Renderer.take_off(layer: name) never called
    and Renderer.build(layer: name) never called
    and Renderer.take_on(layer: name) never called
}

// From the bottom up: the layers that have stayed, and then those that went on top.
spec fn names_on_air(held: [LayerState]) -> List<Text> {
  held.map(layer => layer.name).filter(name => is_unmoved(name)) + layers_taken_on()
}

spec fn has_template(layer: LayerState, held: [LayerState]) -> Bool {
  if Renderer.build(layer: layer.name) called {
    last Renderer.build(_, layer.name, template) returned :ok and template == layer.template
  } else {
    any earlier in held {
      earlier.name == layer.name and earlier.template == layer.template
    }
  }
}

spec fn has_text(layer: LayerState, held: [LayerState]) -> Bool {
  if Renderer.set_text(layer: layer.name) called {
    last Renderer.set_text(_, layer.name, text) returned :ok and text == layer.text
  } else {
    Renderer.build(layer: layer.name) never called
      and any earlier in held { earlier.name == layer.name and earlier.text == layer.text }
  }
}

spec fn has_frame(layer: LayerState, held: [LayerState]) -> Bool {
  if Renderer.set_frame(layer: layer.name) called {
    last Renderer.set_frame(_, layer.name, frame) returned :ok and frame == layer.frame
  } else {
    Renderer.build(layer: layer.name) never called
      and any earlier in held { earlier.name == layer.name and earlier.frame == layer.frame }
  }
}
