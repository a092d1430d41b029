// How a match ends if the renderer is down when the input ends.

import sim
import tasks
import server/scenarios
import ../main { finish, start_match, with_keeper }
import ../renderer { Graphics, Renderer }
import ./fakes { Call, FakeGraphics, Millis, Trouble, endless }

with scenarios, Graphics = FakeGraphics()

test "a restart may take an hour, unless the input ends" {
  with_keeper(() => {
    keeper = start_match("", "up 0")
    _ = tasks.sleep(400ms)
    Graphics.crash_for(1h)
    _ = tasks.sleep(1h + 500ms)
    expect keeper.stdout().ends_with("\n3600\n") and Renderer.reset.calls.size == 2

    Graphics.crash_for(endless)
    _ = tasks.sleep(each(0s, 1m))
    keeper.close_input()
    expect keeper.wait_for_exit(15s) == 0
    expect keeper.stdout().ends_with(": the renderer is down\n")
  })
}

test "a restart that ends soon after the input does still gets its last picture" {
  with_keeper(() => {
    keeper = start_match("", "down 24")
    _ = tasks.sleep(400ms)
    Graphics.crash_for(9.08s)
    _ = tasks.sleep(200ms)
    keeper.close_input()
    expect keeper.wait_for_exit(15s) == 0 and keeper.stdout().ends_with("\n15\n")
    expect Renderer.reset.calls.size == 2
  })
}

test "a crash that's first noticed on the last frame still gets its last picture" {
  with_keeper(() => {
    keeper = start_match("", "down 24")
    _ = tasks.sleep(400ms)
    Graphics.crash()  // Frame 10.
    keeper.type_text("layer home sponsor\ntext home FINAL 99\non home\n")
    expect finish(keeper)[2..] == ["11: the renderer is down", "12 24 FINAL 99"]
  })
}

// The renderer crashes, or hangs in a call, `lead_ms` before the input ends.
test "the match ends on its last commands if the renderer is back in time, and else within 15 seconds" (
  hung_call: Call?,
  trouble: Trouble,
  drawn_ms: Millis,
) {
  set_time_limit(120s)

  // A renderer that hangs again takes a second more to replace.
  latest = if trouble is :hangs_again { 8.9s } else { 9.9s }
  (lead_ms, back_after) = (each(0, drawn_ms), each(1ms * drawn_ms, latest, endless))

  // A task that resumes late would blur the times.
  sim.set_max_delay(0s)
  with_keeper(() => {
    keeper = start_match("", "down 24")
    keeper.type_text("stop game\nlayer home sponsor\ntext home HAWKS 97\non home\n")
    _ = tasks.sleep(400ms)
    Graphics.begin_outage(trouble, 1ms * lead_ms + back_after)
    if hung_call is some(call) { Graphics.hang(call) } else { Graphics.crash() }

    keeper.type_text("off game\non game\n")  // This makes every kind of call.
    _ = tasks.sleep(1ms * lead_ms)
    keeper.type_text("text home FINAL 99\n")
    keeper.close_input()
    closed_at = Clock.monotonic()
    expect keeper.wait_for_exit(15s) == 0
    waited = Clock.monotonic() - closed_at

    expect keeper.stdout().count(": the renderer is down\n") == 1
    if back_after <= latest {
      expect keeper.stdout().ends_with("\nFINAL 99 24\n") and waited < back_after + 1.2s
    } else {
      expect keeper.stdout().ends_with(": the renderer is down\n") and waited >= 10s
    }
  })
}
