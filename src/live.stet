// Runs the show in real time. One task takes commands, another draws and a third reports refusals,
// so a cue lands on the frame that it arrives in, even while the renderer or a reader is slow.

import io
import tasks
import ./commands
import ./ending { Input, InputState }
import ./frames { Frames, Rate }
import ./playout { Playout }
import ./printer { Printer }
import ./renderer { Graphics, Renderer, answer_limit }
import ./reports { Backlog }
import ./shows { LayerState, Show }

// What the tasks share. No method waits, so the show's frames never go backward.
type Desk { show: Show, began: MonotonicTime }

type Snapshot { frame: Frames, layers: List<LayerState> }
  claim @layers.all_distinct(layer => layer.name)

shared port Live = Desk { obey, snapshot }

fn Desk.catch_up(edit self) {
  claim @show.is_same_but_later(old @show) and @began == old @began
  claim never uses Input
  claim last Clock.monotonic returned time and @show.now == @show.rate.frame_at(time - @began)

  @show.advance(@show.rate.frame_at(Clock.monotonic() - @began))
}

// Returns the reason if the line is refused.
fn Desk.obey(edit self, line: [u8]) -> LogLine? {
  claim @began == old @began
  claim never uses Input

  // A command is carried out once, as it was read, on the frame that's going out.
  claim Show.apply.calls.size == if commands.parse(line) returns some(_) { 1 } else { 0 }
  claim before Show.apply(show, command) {
    commands.parse(line) returns some(parsed)
      and command == parsed
      and show.is_same_but_later(old @show)
      and last Clock.monotonic returned time
      and show.now == show.rate.frame_at(time - old @began)
  }

  claim every Show.apply(show, _) returned _ { identical(@show, show) }

  // Any other line changes nothing, and is reported unless it's blank or a comment.
  claim Show.apply returned _ or @show.is_same_but_later(old @show)
  claim (result is none) == (Show.apply returned _ or commands.parse(line) returns none)

  command = try (commands.parse(line) catch mistake { return mistake.message })
  @catch_up()
  @show.apply(command) catch refusal { return refusal.message }
  none
}

fn Desk.snapshot(edit self) -> Snapshot {
  claim @show.is_same_but_later(old @show) and @began == old @began
  claim last Clock.monotonic returned time and @show.now == @show.rate.frame_at(time - @began)
  claim result.frame == @show.now and result.layers == @show.on_air()

  @catch_up()
  Snapshot { frame: @show.now, layers: @show.on_air() }
}

// Runs until standard input ends, and returns the number of lines that were refused.
pub fn run(renderer: Renderer, rate: Rate) -> Int {
  with Backlog = reports.empty() {
    refused = run_match(renderer, rate)
    reports.write_rest()
    refused
  }
}

fn run_match(renderer: Renderer, rate: Rate) -> Int {
  // Only these draw or give commands, so their claims cover the whole match.
  claim never uses Graphics except [Renderer.template_names, Playout.recover, Playout.draw]
  claim never uses Show.apply except [Desk.obey]

  // Logs and plain prints block every task until they're read, which would make the cues late.
  claim never uses Log
  claim never uses Stdout except [io.write_stdout]

  show = Show(rate, renderer.template_names())
  began = Clock.monotonic()
  with Live = Desk { show, began }, Input = InputState() {
    (refused, _, _) =
      tasks.all(take_commands, () => draw_frames(renderer, rate, began), reports.write_as_added)
    refused
  }
}

fn take_commands() -> Int {
  // It writes to no stream itself, since the next cue would wait for that.
  claim never uses Stdout
  claim never uses network.io

  var line_number = 0, refused = 0
  io.each_stdin_line(line => {
    line_number += 1
    if Live.obey(line) is some(reason) {
      reports.add("keeper: line {line_number}: {reason}")
      refused += 1
    }
  })

  Input.end()
  reports.close()
  refused
}

// Frames that go by while the renderer or the output is slow are dropped, and not made up later.
fn draw_frames(renderer: Renderer, rate: Rate, began: MonotonicTime) {
  // The renderer gets the show's latest layers, worked out after any wait for it to restart.
  claim before Playout.draw(_, _, layers) {
    last Live.snapshot returned snapshot and layers == snapshot.layers
  }

  claim before Playout.draw(_, _, _) {
    after Playout.recover returned _ { Live.snapshot returned _ }
  }

  // One Playout lasts the whole match, since a new one would reset a renderer that's working.
  claim Playout.new.calls.size <= 1

  var playout = Playout(), printer = Printer()
  loop {
    recover(edit playout, renderer, printer.down_since())
    has_every_command = Input.has_ended()
    Snapshot { frame, layers } = Live.snapshot()
    printer.print(frame, playout.draw(renderer, layers))
    if has_every_command and ending.is_over(printer.down_since()) { return }
    if not sleep_until(began + rate.start_of(frame + 1)) { return }
  }
}

// Loading the templates may take any time, but only once the operator knows that it's down.
fn recover(edit playout: Playout, renderer: Renderer, down_since: MonotonicTime?) {
  if down_since is some(reported_at) {
    tasks.cancel_when(() => playout.recover(renderer), () => ending.wait_for_deadline(reported_at))
  } else {
    tasks.limit_waits(answer_limit, () => playout.recover(renderer))
  }
}

// Returns false if the task is canceled first.
fn sleep_until(time: MonotonicTime) -> Bool { tasks.sleep(time - Clock.monotonic()) is :woke }
