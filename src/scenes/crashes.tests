// What goes on air after the renderer crashes.

import sim
import tasks
import server/scenarios
import ../main { finish, shot_clock, start_match, with_keeper }
import ../renderer { Graphics, Renderer }
import ./fakes { FakeGraphics }

with scenarios, Graphics = FakeGraphics()

test "after a restart, each layer is back at the frame that the clocks imply" {
  with_keeper(() => {
    keeper = start_match("", "down 24")
    _ = tasks.sleep(400ms)
    keeper.type_text("layer ad sponsor\ntext ad Acme\non ad\n")  // Frame 10.
    _ = tasks.sleep(1.52s)
    Graphics.crash()  // Frame 48.
    _ = tasks.sleep(200ms)
    expect finish(keeper)[3..] == ["25 23 Acme", "49: the renderer is down", "50 22 Acme"]
    expect Renderer.take_on.calls.map(call => call.args.layer) == ["game", "ad", "game", "ad"]
    expect before Renderer.take_on(layer: name) {
      Renderer.reset.calls.size == 1
        or last Renderer.set_frame(_, name, if name == "game" { 50 } else { 40 }) returned :ok
    }
  })
}

test "a crash before the first picture is reported" {
  with_keeper(() => {
    Renderer.draw.answer_next(:failed(:needs_reset))
    keeper = start_match("", "down 24")
    _ = tasks.sleep(200ms)
    expect finish(keeper) == ["0: the renderer is down", "1 24"]
  })
}

test "a slow restart loses no cue, and its first picture is up to date" {
  with_keeper(() => {
    keeper = start_match("", "down 24")
    _ = tasks.sleep(400ms)
    Graphics.crash_for(5.08s)
    _ = tasks.sleep(2s)
    keeper.type_text("stop game\n")
    _ = tasks.sleep(10s)
    expect finish(keeper)[2..] == ["11: the renderer is down", "137 22"]
    expect Renderer.reset.calls.size == 2
  })
}

test "a follower stops when its leader's time is up, even while the renderer is down" {
  with_keeper(() => {
    keeper = start_match("", "down 0:02")
    keeper.type_text(shot_clock)
    _ = tasks.sleep(1.56s)
    Graphics.crash_for(2.44s)  // Frame 39.
    _ = tasks.sleep(10s)
    expect finish(keeper)[1..]
      == ["1 0:02 24", "25 0:01 23", "40: the renderer is down", "100 0:00 22"]
    expect Graphics.frames["shot"] == 50
    expect Renderer.reset.calls.size == 2
  })
}

test "a clock comes back in the form that it has by then, after a crash or a hang" {
  with_keeper(() => {
    keeper = start_match("", "down 1:01")
    keeper.type_text("tenths game 60\n")
    _ = tasks.sleep(400ms)
    if each(true, false) { Graphics.crash_for(1.04s) } else { Graphics.hang(:draw) }

    _ = tasks.sleep(1.12s)
    expect finish(keeper)[1..4] == ["1 1:01", "11: the renderer is down", "36 59.6"]
    expect Renderer.reset.calls.size == 2
  })
}

test "tenths off never puts time back, even if the renderer is down for it" {
  with_keeper(() => {
    keeper = start_match("", "down 0:45")
    keeper.type_text("tenths game 60\n")
    _ = tasks.sleep(720ms)
    Graphics.crash_for(160ms)  // Frame 18.
    _ = tasks.sleep(40ms)
    keeper.type_text("tenths game off\n")
    _ = tasks.sleep(1.5s)
    expect finish(keeper).last_items(6)
      == ["18 44.3", "19: the renderer is down", "22 44.2", "23 44.1", "25 0:44", "50 0:43"]
    expect Renderer.reset.calls.size == 2
  })
}

test "a half with nine crashes shows each second once, on its own frame" {
  set_time_limit(120s)
  with_keeper(() => {
    keeper = start_match("--rate 29.97", "down 2700")
    _ = tasks.sleep(500ms)
    for _ in 0..9 {
      Graphics.crash()
      _ = tasks.sleep(5m)
    }

    var pictures = finish(keeper)[2..].filter(frame => not frame.ends_with("down"))
    expect pictures.size == 2700 + 9
    pictures.dedup_by(frame => copy (frame.cut(' ').1 else panic("the clock is on air")))
    for second in 1..=2700 {
      expect pictures[second] == "{(second * 30_000).ceil_div(1001)} {2700 - second}"
    }
  })
}

test "a stop cue and a crash that race with a frame's start turn no clock back" {
  with_keeper(() => {
    keeper = start_match("", "down 9.0")
    keeper.type_text("layer shot clock\nclock shot up 0.0\non shot\nstart shot\n")
    keeper.type_text("layer call sponsor\ntext call play\non call\n")
    _ = tasks.sleep(352ms)  // Frame 9 begins, and both clocks change on the next.
    simulate(only: [], () => {
      _ = tasks.all(
        () => {
          _ = tasks.sleep(40ms)
          keeper.type_text("stop shot\ntext call foul\n")
        },
        () => {
          _ = tasks.sleep(40ms)
          Graphics.crash()
        },
      )
      _ = tasks.sleep(500ms)
    })

    // Each is the frame's number, the game clock, the shot clock and the call.
    pictures = finish(keeper)
      .map(line => line.words().map(word => copy word))
      .filter(words => words.size == 4)
    for at in 1..pictures.size {
      (earlier, later) = (pictures[at - 1], pictures[at])
      expect later[1] <= earlier[1] and later[2] >= earlier[2]
      if earlier[3] == "foul" { expect later[2..] == earlier[2..] }
    }

    expect pictures.count(words => words[3] == "foul") >= 3
    expect Renderer.reset.calls.size == 2
  })
}
