// Which frames are printed.

import sim
import tasks
import server/scenarios { start_command }
import ../frames { Frames }
import ../main { finish, with_keeper }
import ../renderer { Graphics, Renderer }

type Drawn = down | blank | lit
type Draws = List<Drawn> where it.size <= 12

// Gives these answers, one to a frame, and then blank pictures.
shared type ScriptedGraphics { draws: List<Drawn> = [] }

ScriptedGraphics is Graphics {
  forward open, template_names

  fn reset(self, _: Renderer) -> Renderer.reset { :ok }
  fn build(self, _: Renderer, _layer: Str, _template: Str) -> Renderer.build { :ok }
  fn set_text(self, _: Renderer, _layer: Str, _text: Str) -> Renderer.set_text { :ok }
  fn set_frame(self, _: Renderer, _layer: Str, _frame: Frames) -> Renderer.set_frame { :ok }
  fn take_on(self, _: Renderer, _layer: Str) -> Renderer.take_on { :ok }
  fn take_off(self, _: Renderer, _layer: Str) -> Renderer.take_off { :ok }

  fn draw(edit self, _: Renderer) -> Renderer.draw {
    drawn = if @draws.is_empty() { Drawn.blank } else { @draws.remove(0) }
    if drawn is :down { :failed(:needs_reset) } else { :ok("{drawn.name}\n") }
  }
}

test "the first frame is printed, and then each that differs, picture or not" (draws: Draws)
    with scenarios, Graphics = ScriptedGraphics {} {
  // A task that resumes late can miss a frame, and take its answer on the next.
  sim.set_max_delay(0s)
  with_keeper(() => {
    Graphics.draws = draws
    keeper = start_command("bug")
    _ = tasks.sleep(1s)

    var changes = List<Text>()
    frames = draws + [:blank]
    for frame, drawn in frames {
      if frame > 0 and drawn == frames[frame - 1] { continue }
      changes.push(
        if drawn is :down { "{frame}: the renderer is down" } else { "{frame} {drawn.name}" }
      )
    }

    expect finish(keeper) == changes
  })
}
