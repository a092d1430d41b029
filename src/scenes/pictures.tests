// The last picture that a run of commands gives, as the real library draws it.

import server/scenarios { run_command }
import ../main { with_templates }

with scenarios

// A template file, and the commands that come before each case's own. `; ` separates commands.
data Setup { templates: Text, commands: Text }

// Each case has its commands, the rows of the last picture and the numbers of the lines that are
// refused.
fn expect_pictures(setup: Setup, cases: [(Text, Text, List<Int>)]) {
  with_templates(setup.templates, () => {
    for (commands, rows, refused) in cases {
      result = run_command("bug", input: "{setup.commands}; {commands}".replace("; ", "\n"))
      expect result.exit_code == if refused.is_empty() { 0 } else { 1 }
      expect result.stdout.ends_with("\n{rows}\n")
      reports = result.stderr.lines()
      expect reports.size == refused.size
      for at, line in refused { expect reports[at].starts_with("keeper: line {line}: ") }
    }
  })
}

// The example's layout, with no animation.
const basketball = """
  screen 48 2
  template home 0 0 right
    step 1 "▌____________ "
  template away 14 0 right
    step 1 "│____________ "
  template game_clock 28 0 right
    step 1 "│ ______ ·"
  template shot_clock 38 0 right
    step 1 "│ ____ ▐"
  template sponsor 0 1 center
    step 1 "▌ ›   ___________________________________   ‹ ▐"
  template alert 16 1 center
    step 1 "[ ___________ ]"
  """

const top_row = Setup {
  templates: basketball,
  commands: "layer home home; layer away away; layer game game_clock; layer shot shot_clock; "
    + "text home HAWKS  0; text away OTTERS  0; clock game down 12:00; clock shot down 24",
}

test "a long text or clock stops at its neighbor, whichever is on top" {
  expect_pictures(top_row, [
    (
      "text away TIMBERWOLVES 102; on home; on game; on shot; on away",
      "▌    HAWKS  0 │TIMBERWOLVES…│  12:00 ·│   24 ▐\n",
      [],
    ),
    (
      "text away MAVERICKS 102; on home; on game; on shot; on away",
      "▌    HAWKS  0 │MAVERICKS 102│  12:00 ·│   24 ▐\n",
      [],
    ),
    (
      "text away TIMBERWOLVES 102; on home; on shot; on away",
      "▌    HAWKS  0 │TIMBERWOLVES 102       │   24 ▐\n",
      [],
    ),
    (
      "text away TIMBERWOLVES 102; on home; on game; on shot; on away; off game; "
        + "text home TIMBERWOLVES 99; off home; on home",
      "▌TIMBERWOLVES…│TIMBERWOLVES 102       │   24 ▐\n",
      [],
    ),
    (
      "clock game up 100:00.0; on home; on away; on shot; on game",
      "▌    HAWKS  0 │   OTTERS  0 │ 100:00.0│   24 ▐\n",
      [],
    ),
  ])
}

const bottom_row = Setup {
  templates: basketball,
  commands: "layer sponsor sponsor; layer alert alert; text sponsor Brought to you by Café Núñez",
}

test "a layer on top of another hides no more of it when its text is long" {
  expect_pictures(bottom_row, [
    (
      "text alert TIMEOUT; on sponsor; on alert",
      "\n▌ ›      Brought[   TIMEOUT   ] Núñez       ‹ ▐",
      [],
    ),
    (
      "text alert TIMEOUT TIMBERWOLVES; on sponsor; on alert",
      "\n▌ ›      Brought[ TIMEOUT TIMB… Núñez       ‹ ▐",
      [],
    ),
  ])
}

pub const one_row = """
  screen 30 1
  template game 0 0 right
    step 1 "[______]"
  template shot 8 0 right
    step 1 "[____]"
  template pen 14 0 right
    step 1 "[_____]"
  template home 21 0 left
    step 1 "[_______]"
  """

// These are twelve lines, so a case's first command is line 13.
const three_clocks = Setup {
  templates: one_row,
  commands: "layer game game; layer shot shot; layer pen pen; layer home home; text home HAWKS 0; "
    + "clock game down 12:00; clock shot down 24; clock pen down 2:00; "
    + "on game; on shot; on pen; on home",
}

test "ties, resets and hiding give these pictures, and refuse these lines" {
  expect_pictures(three_clocks, [
    (
      "follow shot game; start shot; start game; reset shot 14",
      "[ 12:00][  14][ 2:00][HAWKS 0]",
      [],
    ),
    (
      "follow shot game hide; follow pen game; start shot; reset shot 14; reset shot; "
        + "reset pen 4.9",
      "[ 12:00][  24][  4.9][HAWKS 0]",
      [],
    ),
    (
      "follow shot game hide; follow pen game; clock game down 23.9",
      "[  23.9][    ][ 2:00][HAWKS 0]",
      [],
    ),
    (
      "follow shot game hide; follow pen game hide; clock game down 0:14; reset shot 14.0",
      "[  0:14][14.0][     ][HAWKS 0]",
      [],
    ),
    (
      "clock game down 0:10; follow shot game hide; follow pen game hide; unfollow shot; "
        + "unfollow shot; follow pen game; text shot --",
      "[  0:10][  --][ 2:00][HAWKS 0]",
      [],
    ),
    (
      "follow shot game hide; clock game up 0:00; follow pen game; start pen; "
        + "reset pen 5:00; clock pen down 1:00; reset pen",
      "[  0:00][  24][ 2:00][HAWKS 0]",
      [18],
    ),
    (
      "follow shot game; reset game 5:00; text game END; text shot --; reset shot 1:5; "
        + "reset shot 14 now; reset pen 1:00",
      "[ 12:00][  24][ 2:00][HAWKS 0]",
      [14, 15, 16, 17, 18, 19],
    ),
    (
      "follow shot game; follow game shot; follow pen shot hide; follow game pen hide; "
        + "follow pen pen; follow pen home; follow pen game hidden; reset pen 1:00; "
        + "unfollow home",
      "[ 12:00][  24][ 2:00][HAWKS 0]",
      [14, 15, 16, 17, 18, 19, 20, 21],
    ),
  ])
}

test "tenths gives these pictures, and refuses these lines" {
  expect_pictures(three_clocks, [
    (
      "clock game down 0:45; clock pen down 0:30; tenths game 60; start shot; tenths shot 5",
      "[  45.0][  24][ 0:30][HAWKS 0]",
      [],
    ),
    (
      "clock game down 1:00; clock shot down 5; clock pen down 0:59; tenths game 60; "
        + "tenths shot 5; tenths pen 60",
      "[  1:00][   5][ 59.0][HAWKS 0]",
      [],
    ),
    (
      "tenths game 60; tenths shot 5; tenths pen 1; follow shot game; clock game down 0:09; "
        + "reset shot 4; clock pen down 0:00",
      "[   9.0][ 4.0][  0.0][HAWKS 0]",
      [],
    ),
    (
      "clock game down 0:45; tenths game 60; tenths game off; tenths shot 30; tenths shot 5; "
        + "tenths pen off",
      "[  0:45][  24][ 2:00][HAWKS 0]",
      [],
    ),
    (
      "clock game down 0:45.3; clock shot up 3; clock pen up 0:00; tenths game 60; "
        + "tenths shot 5; tenths pen 60; clock pen down 0:20",
      "[0:45.3][   3][ 20.0][HAWKS 0]",
      [],
    ),
    (
      "clock game down 0:03; clock shot down 4; clock pen down 0:03; follow shot game hide; "
        + "follow pen game hide; tenths game 60; tenths shot 5",
      "[   3.0][    ][ 0:03][HAWKS 0]",
      [],
    ),
    (
      "tenths pen 60; text pen PP; clock pen down 0:30; tenths home 60; clock home down 0:30",
      "[ 12:00][  24][ 0:30][0:30   ]",
      [16],
    ),
    (
      "clock game down 0:45; tenths game 60; tenths game 0; tenths game 4.9; tenths game; "
        + "tenths game off now; tenths shot 61; tenths shot 1:00; tenths shot 30 x; tenths nope 5",
      "[  45.0][  24][ 2:00][HAWKS 0]",
      [15, 16, 17, 18, 19, 20, 21, 22],
    ),
  ])
}

test "clock and text replace a countdown whose time is up, and no other started clock" {
  expect_pictures(three_clocks, [
    (
      "follow shot game hide; clock game down 0:00; start shot; start game; "
        + "clock game down 10:00; reset shot 14; clock pen down 0:00; start pen; text pen PP",
      "[ 10:00][  14][   PP][HAWKS 0]",
      [],
    ),
    (
      "follow shot game; clock game down 0:00; start shot; start game; text game END; "
        + "clock shot down 14; clock pen up 0:00; start pen; clock pen down 5:00",
      "[  0:00][  24][ 0:00][HAWKS 0]",
      [17, 18, 21],
    ),
    (
      "clock game down 0:00; start game; clock game down 10:00; clock game down 5:00; "
        + "follow shot game; start shot; reset shot 0; reset shot 14; clock shot down 20",
      "[  5:00][  14][ 2:00][HAWKS 0]",
      [21],
    ),
  ])
}
