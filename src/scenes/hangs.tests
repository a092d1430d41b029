// When a slow renderer counts as hung.

import sim
import tasks
import server/scenarios
import ../main { finish, start_match, with_keeper }
import ../renderer { Graphics, Renderer }
import ./fakes { Call, FakeGraphics, Millis, endless }

with scenarios, Graphics = FakeGraphics()

test "any call that takes over a second is reported, and no quicker one is" (
  call: Call,
  drawn_ms: Millis,
) {
  delay = each(1ms * drawn_ms, 999ms, 1001ms, endless)

  // A task that resumes late would blur the times.
  sim.set_max_delay(0s)
  with_keeper(() => {
    keeper = start_match("", "up 0.0")
    keeper.type_text("layer ad sponsor\ntext ad Old\non ad\n")
    _ = tasks.sleep(400ms)
    Graphics.next_delays[call] = delay
    keeper.type_text("off game\non game\n")  // Frame 11 makes every kind of call, at 440 ms.
    _ = tasks.sleep(500ms)
    keeper.type_text("stop game\ntext ad New\noff ad\non ad\n")  // Frame 22.
    _ = tasks.sleep(531ms)
    expect not keeper.stdout().contains("down")
    _ = tasks.sleep(500ms)
    printed = keeper.stdout()
    _ = tasks.sleep(3s)
    expect keeper.stdout() == printed and printed.ends_with("\n0.8 New\n")

    frames = finish(keeper)
    if delay > 1s {
      expect frames.last_items(2) == ["11: the renderer is down", "36 0.8 New"]
    } else {
      expect not printed.contains("down") and Renderer.reset.calls.size == 1
    }
  })
}

test "a renderer whose calls are all slow, but each in time, is left alone" {
  with_keeper(() => {
    keeper = start_match("", "down 24")
    _ = tasks.sleep(400ms)
    for call in Call.all { Graphics.next_delays[call] = 900ms }
    keeper.type_text("off game\nlayer ad sponsor\ntext ad Acme\non ad\n")
    _ = tasks.sleep(6s)
    expect finish(keeper) == ["0", "1 24", "11 Acme"]
    expect Renderer.reset.calls.size == 1 and Graphics.next_delays.is_empty()
  })
}

test "a hang before the first picture is reported" {
  with_keeper(() => {
    Graphics.begin_outage(:loads_slowly, endless)
    keeper = start_match("", "down 24")
    _ = tasks.sleep(1.49s)
    expect keeper.stdout().contains(": the renderer is down\n")
  })
}
