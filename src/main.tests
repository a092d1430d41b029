// Runs main in simulated time. This file has the helpers for that, and the tests of refusals and
// exit codes. The other tests of the whole keeper are in scenes/, by subject.

import tasks
import server/scenarios { CommandResult, HostProcess, run_command, start_command }

const templates = """
  screen 20 1
  template clock 0 0 right
    step 1 "_____"
  template sponsor 6 0 left
    step 1 "<_>"
  """

// The example's layout, with no animation.
const basketball = """
  screen 48 2
  template home 0 0 right
    step 1 "▌____________ "
  template away 14 0 right
    step 1 "│____________ "
  template game_clock 28 0 right
    step 1 "│ ______ ·"
  template shot_clock 38 0 right
    step 1 "│ ____ ▐"
  template sponsor 0 1 center
    step 1 "▌ ›   ___________________________________   ‹ ▐"
  template alert 16 1 center
    step 1 "[ ___________ ]"
  """

const three_clocks = """
  screen 30 1
  template game 0 0 right
    step 1 "[______]"
  template shot 8 0 right
    step 1 "[____]"
  template pen 14 0 right
    step 1 "[_____]"
  template home 21 0 left
    step 1 "[_______]"
  """

pub fn with_keeper(scene: fn()) {
  files: [(Str, [u8])] = [
    ("bug", templates),
    ("basketball", basketball),
    ("three_clocks", three_clocks),
    ("wrong", "screen 9 1\nlayer"),
  ]
  scenarios.run(main, autostart: false, files: files, scene)
}

// Starts with a running clock, whose cue is in the middle of frame 0.
pub fn start_match(options: Str, clock: Str) -> HostProcess {
  keeper = start_command("bug {options}")
  _ = tasks.sleep(8ms)
  keeper.type_text("layer game clock\nclock game {clock}\non game\nstart game\n")
  keeper
}

// Ties a started shot clock to the game clock.
pub const shot_clock =
  "layer shot clock\nclock shot down 24\non shot\nfollow shot game\nstart shot\n"

// Returns each frame's number and picture on one line.
pub fn finish(keeper: HostProcess) -> List<Text> {
  keeper.close_input()
  expect keeper.wait_for_exit(1s) == 0
  keeper.stdout().split_text("frame ").list()[1..].map(frame => frame.words().list().join(" "))
}

// Returns the last picture of a match that has these commands.
fn basketball_picture(commands: Str) -> Text {
  result = run_command("basketball", input: commands.replace("; ", "\n"))
  expect result.exit_code == 0 and result.stderr == ""
  result.stdout.lines().last_items(2).join("\n")
}

test "a long text or clock stops at its neighbor, whichever is on top" with scenarios {
  setup = "layer home home; layer away away; layer game game_clock; layer shot shot_clock; "
    + "text home HAWKS  0; text away OTTERS  0; clock game down 12:00; clock shot down 24"
  with_keeper(() => {
    for (commands, row) in [
      (
        "text away TIMBERWOLVES 102; on home; on game; on shot; on away",
        "▌    HAWKS  0 │TIMBERWOLVES…│  12:00 ·│   24 ▐",
      ),
      (
        "text away MAVERICKS 102; on home; on game; on shot; on away",
        "▌    HAWKS  0 │MAVERICKS 102│  12:00 ·│   24 ▐",
      ),
      (
        "text away TIMBERWOLVES 102; on home; on shot; on away",
        "▌    HAWKS  0 │TIMBERWOLVES 102       │   24 ▐",
      ),
      (
        "text away TIMBERWOLVES 102; on home; on game; on shot; on away; off game; "
          + "text home TIMBERWOLVES 99; off home; on home",
        "▌TIMBERWOLVES…│TIMBERWOLVES 102       │   24 ▐",
      ),
      (
        "clock game up 100:00.0; on home; on away; on shot; on game",
        "▌    HAWKS  0 │   OTTERS  0 │ 100:00.0│   24 ▐",
      ),
    ] {
      expect basketball_picture("{setup}; {commands}") == "{row}\n"
    }
  })
}

test "a layer on top of another hides no more of it when its text is long" with scenarios {
  setup = "layer sponsor sponsor; layer alert alert; text sponsor Brought to you by Café Núñez"
  with_keeper(() => {
    for (alert, row) in [
      ("TIMEOUT", "▌ ›      Brought[   TIMEOUT   ] Núñez       ‹ ▐"),
      ("TIMEOUT TIMBERWOLVES", "▌ ›      Brought[ TIMEOUT TIMB… Núñez       ‹ ▐"),
    ] {
      expect basketball_picture("{setup}; text alert {alert}; on sponsor; on alert") == "\n{row}"
    }
  })
}

// Each case has its commands, the last picture and the numbers of the lines that are refused.
fn expect_three_clocks(cases: [(Text, Text, List<Int>)]) {
  setup = "layer game game; layer shot shot; layer pen pen; layer home home; text home HAWKS 0; "
    + "clock game down 12:00; clock shot down 24; clock pen down 2:00; "
    + "on game; on shot; on pen; on home"
  with_keeper(() => {
    for (commands, row, refused) in cases {
      result = run_command("three_clocks", input: "{setup}; {commands}".replace("; ", "\n"))
      expect result.exit_code == if refused.is_empty() { 0 } else { 1 }
      expect result.stdout.ends_with("\n{row}\n")
      reports = result.stderr.lines()
      expect reports.size == refused.size
      for at, line in refused { expect reports[at].starts_with("keeper: line {line}: ") }
    }
  })
}

test "ties, resets and hiding give these pictures, and refuse these lines" with scenarios {
  expect_three_clocks([
    (
      "follow shot game; start shot; start game; reset shot 14",
      "[ 12:00][  14][ 2:00][HAWKS 0]",
      [],
    ),
    (
      "follow shot game hide; follow pen game; start shot; reset shot 14; reset shot; "
        + "reset pen 4.9",
      "[ 12:00][  24][  4.9][HAWKS 0]",
      [],
    ),
    (
      "follow shot game hide; follow pen game; clock game down 23.9",
      "[  23.9][    ][ 2:00][HAWKS 0]",
      [],
    ),
    (
      "follow shot game hide; follow pen game hide; clock game down 0:14; " + "reset shot 14.0",
      "[  0:14][14.0][     ][HAWKS 0]",
      [],
    ),
    (
      "clock game down 0:10; follow shot game hide; follow pen game hide; unfollow shot; "
        + "unfollow shot; follow pen game; text shot --",
      "[  0:10][  --][ 2:00][HAWKS 0]",
      [],
    ),
    (
      "follow shot game hide; clock game up 0:00; follow pen game; start pen; "
        + "reset pen 5:00; clock pen down 1:00; reset pen",
      "[  0:00][  24][ 2:00][HAWKS 0]",
      [18],
    ),
    (
      "follow shot game; reset game 5:00; text game END; text shot --; reset shot 1:5; "
        + "reset shot 14 now; reset pen 1:00",
      "[ 12:00][  24][ 2:00][HAWKS 0]",
      [14, 15, 16, 17, 18, 19],
    ),
    (
      "follow shot game; follow game shot; follow pen shot hide; follow game pen hide; "
        + "follow pen pen; follow pen home; follow pen game hidden; reset pen 1:00; "
        + "unfollow home",
      "[ 12:00][  24][ 2:00][HAWKS 0]",
      [14, 15, 16, 17, 18, 19, 20, 21],
    ),
  ])
}

test "tenths gives these pictures, and refuses these lines" with scenarios {
  expect_three_clocks([
    (
      "clock game down 0:45; clock pen down 0:30; tenths game 60; start shot; tenths shot 5",
      "[  45.0][  24][ 0:30][HAWKS 0]",
      [],
    ),
    (
      "clock game down 1:00; clock shot down 5; clock pen down 0:59; tenths game 60; "
        + "tenths shot 5; tenths pen 60",
      "[  1:00][   5][ 59.0][HAWKS 0]",
      [],
    ),
    (
      "tenths game 60; tenths shot 5; tenths pen 1; follow shot game; clock game down 0:09; "
        + "reset shot 4; clock pen down 0:00",
      "[   9.0][ 4.0][  0.0][HAWKS 0]",
      [],
    ),
    (
      "clock game down 0:45; tenths game 60; tenths game off; tenths shot 30; tenths shot 5; "
        + "tenths pen off",
      "[  0:45][  24][ 2:00][HAWKS 0]",
      [],
    ),
    (
      "clock game down 0:45.3; clock shot up 3; clock pen up 0:00; tenths game 60; "
        + "tenths shot 5; tenths pen 60; clock pen down 0:20",
      "[0:45.3][   3][ 20.0][HAWKS 0]",
      [],
    ),
    (
      "clock game down 0:03; clock shot down 4; clock pen down 0:03; follow shot game hide; "
        + "follow pen game hide; tenths game 60; tenths shot 5",
      "[   3.0][    ][ 0:03][HAWKS 0]",
      [],
    ),
    (
      "tenths pen 60; text pen PP; clock pen down 0:30; tenths home 60; clock home down 0:30",
      "[ 12:00][  24][ 0:30][0:30   ]",
      [16],
    ),
    (
      "clock game down 0:45; tenths game 60; tenths game 0; tenths game 4.9; tenths game; "
        + "tenths game off now; tenths shot 61; tenths shot 1:00; tenths shot 30 x; tenths nope 5",
      "[  45.0][  24][ 2:00][HAWKS 0]",
      [15, 16, 17, 18, 19, 20, 21, 22],
    ),
  ])
}

test "clock and text replace a countdown whose time is up, and no other started clock"
    with scenarios {
  expect_three_clocks([
    (
      "follow shot game hide; clock game down 0:00; start shot; start game; "
        + "clock game down 10:00; reset shot 14; clock pen down 0:00; start pen; text pen PP",
      "[ 10:00][  14][   PP][HAWKS 0]",
      [],
    ),
    (
      "follow shot game; clock game down 0:00; start shot; start game; text game END; "
        + "clock shot down 14; clock pen up 0:00; start pen; clock pen down 5:00",
      "[  0:00][  24][ 0:00][HAWKS 0]",
      [17, 18, 21],
    ),
    (
      "clock game down 0:00; start game; clock game down 10:00; clock game down 5:00; "
        + "follow shot game; start shot; reset shot 0; reset shot 14; clock shot down 20",
      "[  5:00][  14][ 2:00][HAWKS 0]",
      [21],
    ),
  ])
}

test "a line that's refused is reported, and the rest are obeyed" with scenarios {
  with_keeper(() => {
    result = run_command("bug", input: "layer a sponsor\n\non b\non a\ntext\ntext a Acme")
    expect result.exit_code == 1
    expect result.stdout.ends_with("\n      <Acme>\n")
    expect result.stderr
      == "keeper: line 3: there's no layer with that name\n"
        + "keeper: line 5: expected layer, text, clock, start, stop, on, off, follow, unfollow, reset "
        + "or tenths, and a layer's name\n"
  })
}

test "a mistyped line changes nothing on air, whatever its bytes" with scenarios {
  mistake = each(
    concat(["text a x\0y"]),
    concat(["text a ", [0xff]]),
    concat(["off a\rb"]),
    concat(["clock a up 99999999999999999999"]),
    concat(["off ", "a".repeat(100_000)]),
  )
  with_keeper(() => {
    input =
      concat(["layer a sponsor\ntext a Acme\non a\n", mistake, "\nlayer b clock\ntext b 7\non b\n"])
    keeper = start_command("bug", piped_input: input)
    expect keeper.wait_for_exit(1m) == 1
    expect keeper.stdout().ends_with("\n    7 <Acme>\n") and not keeper.stdout().contains("down")
    expect keeper.stderr().starts_with("keeper: line 4: ") and keeper.stderr().count("\n") == 1
  })
}

test "it doesn't start without good templates and a known rate" with scenarios {
  with_keeper(() => {
    for (arguments, message) in [
      ("gone", `"gone": no such file or folder`),
      ("wrong", "wrong: line 2: expected screen, template or step"),
      ("bug --rate 0", "--rate must be 23.976, 24, 25, 29.97, 30, 50, 59.94 or 60 (see --help)"),
    ] {
      expect run_command(arguments) == CommandResult { exit_code: 2, stderr: "keeper: {message}\n" }
    }
  })
}

test "it ends if the output is closed, though its input is still open" with scenarios {
  with_keeper(() => {
    keeper = start_match("", "up 0")
    keeper.close_output()
    expect keeper.wait_for_exit(1m) == 2
  })
}
