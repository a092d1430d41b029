// Runs the show in real time. One task takes commands and another draws, so a cue lands on the
// frame that it arrives in, even while the renderer is restarting.

import io
import tasks
import ./commands
import ./frames { Frames, Rate }
import ./playout { Playout }
import ./renderer { Renderer }
import ./shows { LayerState, Show }

// What the two tasks share. Neither method waits, so the show's frames never go backward.
type Desk { show: Show, began: MonotonicTime, is_closed: Bool = false }
data Snapshot { frame: Frames, layers: List<LayerState>, is_last: Bool }

shared port Live = Desk { obey, close, snapshot }

fn Desk.catch_up(edit self) {
  @show.advance(@show.rate.frame_at(Clock.monotonic() - @began))
}

// Returns the reason if the line is refused.
fn Desk.obey(edit self, line: [u8]) -> LogLine? {
  command = try (commands.parse(line) catch mistake { return mistake.message })
  @catch_up()
  @show.apply(command) catch refusal { return refusal.message }
  none
}

fn Desk.close(edit self) { @is_closed = true }

fn Desk.snapshot(edit self) -> Snapshot {
  claim result.layers.all_distinct(layer => layer.name)

  @catch_up()
  Snapshot { frame: @show.now, layers: @show.on_air(), is_last: @is_closed }
}

// Runs until standard input ends, and returns the number of lines that were refused.
pub fn run(renderer: Renderer, rate: Rate) -> Int {
  show = Show(rate, renderer.template_names())
  began = Clock.monotonic()
  with Live = Desk { show, began } {
    (refused, _) = tasks.all(take_commands, () => draw_frames(renderer, rate, began))
    refused
  }
}

fn take_commands() -> Int {
  var line_number = 0, refused = 0
  io.each_stdin_line(line => {
    line_number += 1
    if Live.obey(line) is some(reason) {
      Log.line("keeper: line {line_number}: {reason}")
      refused += 1
    }
  })

  Live.close()
  refused
}

// Frames that go by while the renderer or the output is slow are dropped, and not made up later.
fn draw_frames(renderer: Renderer, rate: Rate, began: MonotonicTime) {
  var playout = Playout(), printed: Text? = none
  loop {
    playout.recover(renderer)
    Snapshot { frame, layers, is_last } = Live.snapshot()
    picture = playout.draw(renderer, layers)
    if picture != printed {
      io.write_stdout(match picture {
        some(rows) => "frame {frame}\n{rows}"
        none => "frame {frame}: the renderer is down\n"
      })

      printed = picture
    }

    if is_last { return }
    next_frame = began + rate.start_of(frame + 1)
    if tasks.sleep(next_frame - Clock.monotonic()) is not :woke { return }
  }
}
