// These tests run main in simulated time. A call of the C library would add its real time to that,
// so those that count frames draw with a fake.

import sim
import tasks
import server/scenarios { CommandResult, HostProcess, run_command, start_command }
import ./frames { Frames }
import ./renderer { Graphics }
import ./scenes/fakes { Call, FakeGraphics, Outage, Trouble }

const templates = """
  screen 20 1
  template clock 0 0 right
    step 1 "_____"
  template sponsor 6 0 left
    step 1 "<_>"
  """

// The example's layout, with no animation.
const basketball = """
  screen 48 2
  template home 0 0 right
    step 1 "▌____________ "
  template away 14 0 right
    step 1 "│____________ "
  template game_clock 28 0 right
    step 1 "│ ______ ·"
  template shot_clock 38 0 right
    step 1 "│ ____ ▐"
  template sponsor 0 1 center
    step 1 "▌ ›   ___________________________________   ‹ ▐"
  template alert 16 1 center
    step 1 "[ ___________ ]"
  """

const three_clocks = """
  screen 30 1
  template game 0 0 right
    step 1 "[______]"
  template shot 8 0 right
    step 1 "[____]"
  template pen 14 0 right
    step 1 "[_____]"
  template home 21 0 left
    step 1 "[_______]"
  """

pub fn with_keeper(scene: fn()) {
  files: [(Str, [u8])] = [
    ("bug", templates),
    ("basketball", basketball),
    ("three_clocks", three_clocks),
    ("wrong", "screen 9 1\nlayer"),
  ]
  scenarios.run(main, autostart: false, files: files, scene)
}

// Starts with a running clock, whose cue is in the middle of frame 0.
pub fn start_match(options: Str, clock: Str) -> HostProcess {
  keeper = start_command("bug {options}")
  _ = tasks.sleep(8ms)
  keeper.type_text("layer game clock\nclock game {clock}\non game\nstart game\n")
  keeper
}

// Returns each frame's number and picture on one line.
pub fn finish(keeper: HostProcess) -> List<Text> {
  keeper.close_input()
  expect keeper.wait_for_exit(1s) == 0
  keeper.stdout().split_text("frame ").list()[1..].map(frame => frame.words().list().join(" "))
}

test "a clock changes on the frames that the rate implies"
    with scenarios, Graphics = FakeGraphics {} {
  (rate, frames) = each(("25", ["25", "50"]), ("29.97", ["30", "60"]), ("50", ["50", "100"]))
  with_keeper(() => {
    keeper = start_match("--rate {rate}", "down 12:00")
    _ = tasks.sleep(2.5s)
    expect finish(keeper) == ["0", "1 12:00", "{frames[0]} 11:59", "{frames[1]} 11:58"]
  })
}

test "a stopped clock holds its value, and goes on from there"
    with scenarios, Graphics = FakeGraphics {} {
  with_keeper(() => {
    keeper = start_match("", "up 44:59")
    _ = tasks.sleep(1.6s)
    keeper.type_text("stop game\n")  // Frame 40.
    _ = tasks.sleep(10s)
    keeper.type_text("start game\n")  // Frame 290.
    _ = tasks.sleep(1s)
    expect finish(keeper) == ["0", "1 44:59", "25 45:00", "300 45:01"]
  })
}

test "after a restart, each layer is back at the frame that the clocks imply"
    with scenarios, Graphics = FakeGraphics {} {
  with_keeper(() => {
    keeper = start_match("", "down 24")
    _ = tasks.sleep(400ms)
    keeper.type_text("layer ad sponsor\ntext ad Acme\non ad\n")  // Frame 10.
    _ = tasks.sleep(1.52s)
    Graphics.has_crashed = true  // Frame 48.
    _ = tasks.sleep(200ms)
    expect finish(keeper)[3..] == ["25 23 Acme", "49: the renderer is down", "50 22 Acme"]
    expect Renderer.take_on.calls.map(call => call.args.layer) == ["game", "ad", "game", "ad"]
    expect before Renderer.take_on(layer: name) {
      Renderer.reset.calls.size == 1
        or last Renderer.set_frame(_, name, if name == "game" { 50 } else { 40 }) returned :ok
    }
  })
}

test "a crash before the first picture is reported" with scenarios, Graphics = FakeGraphics {} {
  with_keeper(() => {
    Renderer.draw.answer_next(:failed(:needs_reset))
    keeper = start_match("", "down 24")
    _ = tasks.sleep(200ms)
    expect finish(keeper) == ["0: the renderer is down", "1 24"]
  })
}

test "a slow restart loses no cue, and its first picture is up to date"
    with scenarios, Graphics = FakeGraphics {} {
  with_keeper(() => {
    keeper = start_match("", "down 24")
    _ = tasks.sleep(400ms)
    Graphics.has_crashed = true
    Graphics.restart_ms = 5000
    _ = tasks.sleep(2s)
    keeper.type_text("stop game\n")
    _ = tasks.sleep(10s)
    expect finish(keeper)[2..] == ["11: the renderer is down", "137 22"]
  })
}

const shot_clock = "layer shot clock\nclock shot down 24\non shot\nfollow shot game\nstart shot\n"

test "a follower stops when its leader's time is up, even while the renderer is down"
    with scenarios, Graphics = FakeGraphics {} {
  with_keeper(() => {
    keeper = start_match("", "down 0:02")
    keeper.type_text(shot_clock)
    _ = tasks.sleep(1.56s)
    Graphics.has_crashed = true  // Frame 39.
    Graphics.restart_ms = 2370
    _ = tasks.sleep(10s)
    expect finish(keeper)[1..]
      == ["1 0:02 24", "25 0:01 23", "40: the renderer is down", "100 0:00 22"]
    expect Graphics.frames["shot"] == 50
  })
}

test "a follower holds with its leader, and they change on the same frame"
    with scenarios, Graphics = FakeGraphics {} {
  with_keeper(() => {
    keeper = start_match("", "down 12:00")
    keeper.type_text(shot_clock)
    _ = tasks.sleep(400ms)
    keeper.type_text("stop game\n")  // Frame 10.
    _ = tasks.sleep(3.6s)
    keeper.type_text("start game\n")  // Frame 100.
    _ = tasks.sleep(1s)
    expect finish(keeper) == ["0", "1 12:00 24", "115 11:59 23"]
  })
}

test "the next period's clock is taken though nobody stopped the last, and waits for its start"
    with scenarios, Graphics = FakeGraphics {} {
  with_keeper(() => {
    keeper = start_match("", "down 0:01")
    keeper.type_text(shot_clock)
    _ = tasks.sleep(2s)
    keeper.type_text("clock game down 12:00\nreset shot\n")  // Frame 50.
    _ = tasks.sleep(2s)
    keeper.type_text("start game\n")  // Frame 100.
    _ = tasks.sleep(1.5s)
    expect finish(keeper) == ["0", "1 0:01 24", "25 0:00 23", "51 12:00 24", "125 11:59 23"]
  })
}

test "a game clock shows each tenth of its last minute, on its own frame"
    with scenarios, Graphics = FakeGraphics {} {
  with_keeper(() => {
    keeper = start_match("", "down 1:01")
    keeper.type_text("tenths game 60\n")
    _ = tasks.sleep(63s)
    frames = finish(keeper)
    expect frames[..5] == ["0", "1 1:01", "25 1:00", "28 59.9", "30 59.8"]
    expect frames.size == 603 and frames[602] == "1525 0.0"
  })
}

test "a clock comes back in the form that it has by then, after a crash or a hang"
    with scenarios, Graphics = FakeGraphics {} {
  with_keeper(() => {
    keeper = start_match("", "down 1:01")
    keeper.type_text("tenths game 60\n")
    _ = tasks.sleep(400ms)
    if each(true, false) {
      Graphics.has_crashed = true
      Graphics.restart_ms = 970
    } else {
      Graphics.next_delays_ms[:draw] = 3_600_000
    }

    _ = tasks.sleep(1.12s)
    expect finish(keeper)[1..4] == ["1 1:01", "11: the renderer is down", "36 59.6"]
  })
}

test "tenths off never puts time back, even if the renderer is down for it"
    with scenarios, Graphics = FakeGraphics {} {
  with_keeper(() => {
    keeper = start_match("", "down 0:45")
    keeper.type_text("tenths game 60\n")
    _ = tasks.sleep(720ms)
    Graphics.has_crashed = true  // Frame 18.
    Graphics.restart_ms = 90
    _ = tasks.sleep(40ms)
    keeper.type_text("tenths game off\n")
    _ = tasks.sleep(1.5s)
    expect finish(keeper).last_items(6)
      == ["18 44.3", "19: the renderer is down", "22 44.2", "23 44.1", "25 0:44", "50 0:43"]
  })
}

type Millis = Int where 0 <= it <= 3000

test "any call that takes over a second is reported, and no quicker one is" (
  call: Call,
  drawn_ms: Millis,
) with scenarios, Graphics = FakeGraphics {} {
  delay_ms = each(drawn_ms, 999, 1001, 3_600_000)

  // A task that resumes late would blur the times.
  sim.set_max_delay(0s)
  with_keeper(() => {
    keeper = start_match("", "up 0.0")
    keeper.type_text("layer ad sponsor\ntext ad Old\non ad\n")
    _ = tasks.sleep(400ms)
    Graphics.next_delays_ms[call] = delay_ms
    keeper.type_text("off game\non game\n")  // Frame 11 makes every kind of call, at 440 ms.
    _ = tasks.sleep(500ms)
    keeper.type_text("stop game\ntext ad New\noff ad\non ad\n")  // Frame 22.
    _ = tasks.sleep(531ms)
    expect not keeper.stdout().contains("down")
    _ = tasks.sleep(500ms)
    printed = keeper.stdout()
    _ = tasks.sleep(3s)
    expect keeper.stdout() == printed and printed.ends_with("\n0.8 New\n")

    frames = finish(keeper)
    if delay_ms > 1000 {
      expect frames.last_items(2) == ["11: the renderer is down", "36 0.8 New"]
    } else {
      expect not printed.contains("down") and Renderer.reset.calls.size == 1
    }
  })
}

test "a renderer whose calls are all slow, but each in time, is left alone"
    with scenarios, Graphics = FakeGraphics {} {
  with_keeper(() => {
    keeper = start_match("", "down 24")
    _ = tasks.sleep(400ms)
    for call in Call.all { Graphics.next_delays_ms[call] = 900 }
    keeper.type_text("off game\nlayer ad sponsor\ntext ad Acme\non ad\n")
    _ = tasks.sleep(6s)
    expect finish(keeper) == ["0", "1 24", "11 Acme"]
    expect Renderer.reset.calls.size == 1 and Graphics.next_delays_ms.is_empty()
  })
}

test "a hang before the first picture is reported" with scenarios, Graphics = FakeGraphics {} {
  with_keeper(() => {
    Graphics.restart_ms = 3_600_000
    keeper = start_match("", "down 24")
    _ = tasks.sleep(1.49s)
    expect keeper.stdout().contains(": the renderer is down\n")
  })
}

test "a restart may take an hour, unless the input ends"
    with scenarios, Graphics = FakeGraphics {} {
  with_keeper(() => {
    keeper = start_match("", "up 0")
    _ = tasks.sleep(400ms)
    Graphics.has_crashed = true
    Graphics.restart_ms = 3_600_000
    _ = tasks.sleep(1h + 500ms)
    expect keeper.stdout().ends_with("\n3600\n") and Renderer.reset.calls.size == 2

    Graphics.has_crashed = true
    Graphics.restart_ms = 3_600_000
    _ = tasks.sleep(each(0s, 1m))
    keeper.close_input()
    expect keeper.wait_for_exit(15s) == 0
    expect keeper.stdout().ends_with(": the renderer is down\n")
  })
}

test "a restart that ends soon after the input does still gets its last picture"
    with scenarios, Graphics = FakeGraphics {} {
  with_keeper(() => {
    keeper = start_match("", "down 24")
    _ = tasks.sleep(400ms)
    Graphics.has_crashed = true
    Graphics.restart_ms = 9000
    _ = tasks.sleep(200ms)
    keeper.close_input()
    expect keeper.wait_for_exit(15s) == 0 and keeper.stdout().ends_with("\n15\n")
  })
}

test "a crash that's first noticed on the last frame still gets its last picture"
    with scenarios, Graphics = FakeGraphics {} {
  with_keeper(() => {
    keeper = start_match("", "down 24")
    _ = tasks.sleep(400ms)
    Graphics.has_crashed = true  // Frame 10.
    keeper.type_text("layer home sponsor\ntext home FINAL 99\non home\n")
    expect finish(keeper)[2..] == ["11: the renderer is down", "12 24 FINAL 99"]
  })
}

// The renderer crashes, or hangs in a call, `lead_ms` before the input ends.
test "the match ends on its last commands if the renderer is back in time, and else within 15 seconds" (
  hung_call: Call?,
  trouble: Trouble,
  drawn_ms: Millis,
) with scenarios, Graphics = FakeGraphics {} {
  set_time_limit(120s)

  // A renderer that hangs again takes a second more to replace.
  latest = if trouble is :hangs_again { 8.9s } else { 9.9s }
  (lead_ms, back_after) = (each(0, drawn_ms), each(1ms * drawn_ms, latest, 1h))

  // A task that resumes late would blur the times.
  sim.set_max_delay(0s)
  with_keeper(() => {
    keeper = start_match("", "down 24")
    keeper.type_text("stop game\nlayer home sponsor\ntext home HAWKS 97\non home\n")
    _ = tasks.sleep(400ms)
    Graphics.outage = Outage { trouble, until: Clock.monotonic() + 1ms * lead_ms + back_after }
    if hung_call is some(call) {
      Graphics.next_delays_ms[call] = 3_600_000
    } else {
      Graphics.has_crashed = true
    }

    keeper.type_text("off game\non game\n")  // This makes every kind of call.
    _ = tasks.sleep(1ms * lead_ms)
    keeper.type_text("text home FINAL 99\n")
    keeper.close_input()
    closed_at = Clock.monotonic()
    expect keeper.wait_for_exit(15s) == 0
    waited = Clock.monotonic() - closed_at

    expect keeper.stdout().count(": the renderer is down\n") == 1
    if back_after <= latest {
      expect keeper.stdout().ends_with("\nFINAL 99 24\n") and waited < back_after + 1.2s
    } else {
      expect keeper.stdout().ends_with(": the renderer is down\n") and waited >= 10s
    }
  })
}

test "a half with nine crashes shows each second once, on its own frame"
    with scenarios, Graphics = FakeGraphics {} {
  set_time_limit(120s)
  with_keeper(() => {
    keeper = start_match("--rate 29.97", "down 2700")
    _ = tasks.sleep(500ms)
    for _ in 0..9 {
      Graphics.has_crashed = true
      _ = tasks.sleep(5m)
    }

    var pictures = finish(keeper)[2..].filter(frame => not frame.ends_with("down"))
    expect pictures.size == 2700 + 9
    pictures.dedup_by(frame => copy (frame.cut(' ').1 else panic("the clock is on air")))
    for second in 1..=2700 {
      expect pictures[second] == "{(second * 30_000).ceil_div(1001)} {2700 - second}"
    }
  })
}

test "a stop cue and a crash that race with a frame's start turn no clock back"
    with scenarios, Graphics = FakeGraphics {} {
  with_keeper(() => {
    keeper = start_match("", "down 9.0")
    keeper.type_text("layer shot clock\nclock shot up 0.0\non shot\nstart shot\n")
    keeper.type_text("layer call sponsor\ntext call play\non call\n")
    _ = tasks.sleep(352ms)  // Frame 9 begins, and both clocks change on the next.
    simulate(only: [], () => {
      _ = tasks.all(
        () => {
          _ = tasks.sleep(40ms)
          keeper.type_text("stop shot\ntext call foul\n")
        },
        () => {
          _ = tasks.sleep(40ms)
          Graphics.has_crashed = true
        },
      )
      _ = tasks.sleep(500ms)
    })

    // Each is the frame's number, the game clock, the shot clock and the call.
    pictures = finish(keeper)
      .map(line => line.words().map(word => copy word))
      .filter(words => words.size == 4)
    for at in 1..pictures.size {
      (earlier, later) = (pictures[at - 1], pictures[at])
      expect later[1] <= earlier[1] and later[2] >= earlier[2]
      if earlier[3] == "foul" { expect later[2..] == earlier[2..] }
    }

    expect pictures.count(words => words[3] == "foul") >= 3
    expect Renderer.reset.calls.size == 2
  })
}

type Drawn = down | blank | lit
type Draws = List<Drawn> where it.size <= 12

// Gives these answers, one to a frame, and then blank pictures.
shared type ScriptedGraphics { draws: List<Drawn> = [] }

ScriptedGraphics is Graphics {
  forward open, template_names

  fn reset(self, _: Renderer) -> Renderer.reset { :ok }
  fn build(self, _: Renderer, _layer: Str, _template: Str) -> Renderer.build { :ok }
  fn set_text(self, _: Renderer, _layer: Str, _text: Str) -> Renderer.set_text { :ok }
  fn set_frame(self, _: Renderer, _layer: Str, _frame: Frames) -> Renderer.set_frame { :ok }
  fn take_on(self, _: Renderer, _layer: Str) -> Renderer.take_on { :ok }
  fn take_off(self, _: Renderer, _layer: Str) -> Renderer.take_off { :ok }

  fn draw(edit self, _: Renderer) -> Renderer.draw {
    drawn = if @draws.is_empty() { Drawn.blank } else { @draws.remove(0) }
    if drawn is :down { :failed(:needs_reset) } else { :ok("{drawn.name}\n") }
  }
}

test "the first frame is printed, and then each that differs, picture or not" (draws: Draws)
    with scenarios, Graphics = ScriptedGraphics {} {
  // A task that resumes late can miss a frame, and take its answer on the next.
  sim.set_max_delay(0s)
  with_keeper(() => {
    Graphics.draws = draws
    keeper = start_command("bug")
    _ = tasks.sleep(1s)

    var changes = List<Text>()
    frames = draws + [:blank]
    for frame, drawn in frames {
      if frame > 0 and drawn == frames[frame - 1] { continue }
      changes.push(
        if drawn is :down { "{frame}: the renderer is down" } else { "{frame} {drawn.name}" }
      )
    }

    expect finish(keeper) == changes
  })
}

// Returns the last picture of a match that has these commands.
fn basketball_picture(commands: Str) -> Text {
  result = run_command("basketball", input: commands.replace("; ", "\n"))
  expect result.exit_code == 0 and result.stderr == ""
  result.stdout.lines().last_items(2).join("\n")
}

test "a long text or clock stops at its neighbor, whichever is on top" with scenarios {
  setup = "layer home home; layer away away; layer game game_clock; layer shot shot_clock; "
    + "text home HAWKS  0; text away OTTERS  0; clock game down 12:00; clock shot down 24"
  with_keeper(() => {
    for (commands, row) in [
      (
        "text away TIMBERWOLVES 102; on home; on game; on shot; on away",
        "▌    HAWKS  0 │TIMBERWOLVES…│  12:00 ·│   24 ▐",
      ),
      (
        "text away MAVERICKS 102; on home; on game; on shot; on away",
        "▌    HAWKS  0 │MAVERICKS 102│  12:00 ·│   24 ▐",
      ),
      (
        "text away TIMBERWOLVES 102; on home; on shot; on away",
        "▌    HAWKS  0 │TIMBERWOLVES 102       │   24 ▐",
      ),
      (
        "text away TIMBERWOLVES 102; on home; on game; on shot; on away; off game; "
          + "text home TIMBERWOLVES 99; off home; on home",
        "▌TIMBERWOLVES…│TIMBERWOLVES 102       │   24 ▐",
      ),
      (
        "clock game up 100:00.0; on home; on away; on shot; on game",
        "▌    HAWKS  0 │   OTTERS  0 │ 100:00.0│   24 ▐",
      ),
    ] {
      expect basketball_picture("{setup}; {commands}") == "{row}\n"
    }
  })
}

test "a layer on top of another hides no more of it when its text is long" with scenarios {
  setup = "layer sponsor sponsor; layer alert alert; text sponsor Brought to you by Café Núñez"
  with_keeper(() => {
    for (alert, row) in [
      ("TIMEOUT", "▌ ›      Brought[   TIMEOUT   ] Núñez       ‹ ▐"),
      ("TIMEOUT TIMBERWOLVES", "▌ ›      Brought[ TIMEOUT TIMB… Núñez       ‹ ▐"),
    ] {
      expect basketball_picture("{setup}; text alert {alert}; on sponsor; on alert") == "\n{row}"
    }
  })
}

// Each case has its commands, the last picture and the numbers of the lines that are refused.
fn expect_three_clocks(cases: [(Text, Text, List<Int>)]) {
  setup = "layer game game; layer shot shot; layer pen pen; layer home home; text home HAWKS 0; "
    + "clock game down 12:00; clock shot down 24; clock pen down 2:00; "
    + "on game; on shot; on pen; on home"
  with_keeper(() => {
    for (commands, row, refused) in cases {
      result = run_command("three_clocks", input: "{setup}; {commands}".replace("; ", "\n"))
      expect result.exit_code == if refused.is_empty() { 0 } else { 1 }
      expect result.stdout.ends_with("\n{row}\n")
      reports = result.stderr.lines()
      expect reports.size == refused.size
      for at, line in refused { expect reports[at].starts_with("keeper: line {line}: ") }
    }
  })
}

test "ties, resets and hiding give these pictures, and refuse these lines" with scenarios {
  expect_three_clocks([
    (
      "follow shot game; start shot; start game; reset shot 14",
      "[ 12:00][  14][ 2:00][HAWKS 0]",
      [],
    ),
    (
      "follow shot game hide; follow pen game; start shot; reset shot 14; reset shot; "
        + "reset pen 4.9",
      "[ 12:00][  24][  4.9][HAWKS 0]",
      [],
    ),
    (
      "follow shot game hide; follow pen game; clock game down 23.9",
      "[  23.9][    ][ 2:00][HAWKS 0]",
      [],
    ),
    (
      "follow shot game hide; follow pen game hide; clock game down 0:14; " + "reset shot 14.0",
      "[  0:14][14.0][     ][HAWKS 0]",
      [],
    ),
    (
      "clock game down 0:10; follow shot game hide; follow pen game hide; unfollow shot; "
        + "unfollow shot; follow pen game; text shot --",
      "[  0:10][  --][ 2:00][HAWKS 0]",
      [],
    ),
    (
      "follow shot game hide; clock game up 0:00; follow pen game; start pen; "
        + "reset pen 5:00; clock pen down 1:00; reset pen",
      "[  0:00][  24][ 2:00][HAWKS 0]",
      [18],
    ),
    (
      "follow shot game; reset game 5:00; text game END; text shot --; reset shot 1:5; "
        + "reset shot 14 now; reset pen 1:00",
      "[ 12:00][  24][ 2:00][HAWKS 0]",
      [14, 15, 16, 17, 18, 19],
    ),
    (
      "follow shot game; follow game shot; follow pen shot hide; follow game pen hide; "
        + "follow pen pen; follow pen home; follow pen game hidden; reset pen 1:00; "
        + "unfollow home",
      "[ 12:00][  24][ 2:00][HAWKS 0]",
      [14, 15, 16, 17, 18, 19, 20, 21],
    ),
  ])
}

test "tenths gives these pictures, and refuses these lines" with scenarios {
  expect_three_clocks([
    (
      "clock game down 0:45; clock pen down 0:30; tenths game 60; start shot; tenths shot 5",
      "[  45.0][  24][ 0:30][HAWKS 0]",
      [],
    ),
    (
      "clock game down 1:00; clock shot down 5; clock pen down 0:59; tenths game 60; "
        + "tenths shot 5; tenths pen 60",
      "[  1:00][   5][ 59.0][HAWKS 0]",
      [],
    ),
    (
      "tenths game 60; tenths shot 5; tenths pen 1; follow shot game; clock game down 0:09; "
        + "reset shot 4; clock pen down 0:00",
      "[   9.0][ 4.0][  0.0][HAWKS 0]",
      [],
    ),
    (
      "clock game down 0:45; tenths game 60; tenths game off; tenths shot 30; tenths shot 5; "
        + "tenths pen off",
      "[  0:45][  24][ 2:00][HAWKS 0]",
      [],
    ),
    (
      "clock game down 0:45.3; clock shot up 3; clock pen up 0:00; tenths game 60; "
        + "tenths shot 5; tenths pen 60; clock pen down 0:20",
      "[0:45.3][   3][ 20.0][HAWKS 0]",
      [],
    ),
    (
      "clock game down 0:03; clock shot down 4; clock pen down 0:03; follow shot game hide; "
        + "follow pen game hide; tenths game 60; tenths shot 5",
      "[   3.0][    ][ 0:03][HAWKS 0]",
      [],
    ),
    (
      "tenths pen 60; text pen PP; clock pen down 0:30; tenths home 60; clock home down 0:30",
      "[ 12:00][  24][ 0:30][0:30   ]",
      [16],
    ),
    (
      "clock game down 0:45; tenths game 60; tenths game 0; tenths game 4.9; tenths game; "
        + "tenths game off now; tenths shot 61; tenths shot 1:00; tenths shot 30 x; tenths nope 5",
      "[  45.0][  24][ 2:00][HAWKS 0]",
      [15, 16, 17, 18, 19, 20, 21, 22],
    ),
  ])
}

test "clock and text replace a countdown whose time is up, and no other started clock"
    with scenarios {
  expect_three_clocks([
    (
      "follow shot game hide; clock game down 0:00; start shot; start game; "
        + "clock game down 10:00; reset shot 14; clock pen down 0:00; start pen; text pen PP",
      "[ 10:00][  14][   PP][HAWKS 0]",
      [],
    ),
    (
      "follow shot game; clock game down 0:00; start shot; start game; text game END; "
        + "clock shot down 14; clock pen up 0:00; start pen; clock pen down 5:00",
      "[  0:00][  24][ 0:00][HAWKS 0]",
      [17, 18, 21],
    ),
    (
      "clock game down 0:00; start game; clock game down 10:00; clock game down 5:00; "
        + "follow shot game; start shot; reset shot 0; reset shot 14; clock shot down 20",
      "[  5:00][  14][ 2:00][HAWKS 0]",
      [21],
    ),
  ])
}

test "a line that's refused is reported, and the rest are obeyed" with scenarios {
  with_keeper(() => {
    result = run_command("bug", input: "layer a sponsor\n\non b\non a\ntext\ntext a Acme")
    expect result.exit_code == 1
    expect result.stdout.ends_with("\n      <Acme>\n")
    expect result.stderr
      == "keeper: line 3: there's no layer with that name\n"
        + "keeper: line 5: expected layer, text, clock, start, stop, on, off, follow, unfollow, reset "
        + "or tenths, and a layer's name\n"
  })
}

test "a mistyped line changes nothing on air, whatever its bytes" with scenarios {
  mistake = each(
    concat(["text a x\0y"]),
    concat(["text a ", [0xff]]),
    concat(["off a\rb"]),
    concat(["clock a up 99999999999999999999"]),
    concat(["off ", "a".repeat(100_000)]),
  )
  with_keeper(() => {
    input =
      concat(["layer a sponsor\ntext a Acme\non a\n", mistake, "\nlayer b clock\ntext b 7\non b\n"])
    keeper = start_command("bug", piped_input: input)
    expect keeper.wait_for_exit(1m) == 1
    expect keeper.stdout().ends_with("\n    7 <Acme>\n") and not keeper.stdout().contains("down")
    expect keeper.stderr().starts_with("keeper: line 4: ") and keeper.stderr().count("\n") == 1
  })
}

test "it doesn't start without good templates and a known rate" with scenarios {
  with_keeper(() => {
    for (arguments, message) in [
      ("gone", `"gone": no such file or folder`),
      ("wrong", "wrong: line 2: expected screen, template or step"),
      ("bug --rate 0", "--rate must be 23.976, 24, 25, 29.97, 30, 50, 59.94 or 60 (see --help)"),
    ] {
      expect run_command(arguments) == CommandResult { exit_code: 2, stderr: "keeper: {message}\n" }
    }
  })
}

test "it ends if the output is closed, though its input is still open" with scenarios {
  with_keeper(() => {
    keeper = start_match("", "up 0")
    keeper.close_output()
    expect keeper.wait_for_exit(1m) == 2
  })
}
