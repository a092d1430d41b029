// Short matches from a template file to an exit code. They show how the file and the input may be
// written, what the real library draws from them, and each message in full.

import server/scenarios { CommandResult, run_command }
import ../main { with_templates }
import ./pictures { one_row }

with scenarios

// A blank frame 0 goes out if the input hasn't been read by then, so only the last picture is
// fixed.
data Ending { exit_code: Int = 0, picture: Text = "", stderr: Text = "" }

fn expect_run(templates: Str, input: Str, expected: Ending, options: Str = "") {
  with_templates(templates, () => {
    CommandResult { exit_code, stdout, stderr } = run_command("bug {options}", input: input)
    last_frame = stdout.split_text("frame ").last() else ""
    expect Ending { exit_code, picture: last_frame.cut('\n').1 else last_frame, stderr } == expected
  })
}

test "a repeated on or off changes nothing, and off and then on raises a layer" {
  var templates = "screen 12 3\n", input = ""
  for row in 0..3 {
    templates.add("template wide{row} 0 {row} left\nstep 1 \"[_______]\"\n")
    templates.add("template tag{row} 3 {row} left\nstep 1 \"< >\"\n")
    input.add("layer wide{row} wide{row}\nlayer tag{row} tag{row}\ntext wide{row} ABCDEFG\n")
    input.add("on wide{row}\non tag{row}\n")
  }

  input.add("on wide0\noff wide1\non wide1\noff wide2\noff wide2\n")
  expect_run(templates, input, Ending { picture: "[AB< >FG]\n[ABCDEFG]\n   < >\n" })
}

test "input may have CR LF and extra spaces, and its comments and blank lines are counted" {
  input = "# First half\r\n\r\nlayer home home\r\n  layer   pen   pen \r\ntext home  #1  FAN \r\n"
    + "text pen PP\r\ntext pen\r\n\r\non away\r\non pen\r\non home"
  expect_run(one_row, input, Ending {
    exit_code: 1,
    picture: "              [     ][#1  FAN]\n",
    stderr: "keeper: line 9: there's no layer with that name\n",
  })
}

test "each refusal has its own message, and none changes the picture" {
  input = "layer home home\ntext home HAWKS 0\non home\nlayer home game\nlayer pen nope\non pen\n"
    + "text home A\tB\nOFF home\noff home now\nstart home\nclock home down 1:60\n"
  expect_run(one_row, input, Ending {
    exit_code: 1,
    picture: "                     [HAWKS 0]\n",
    stderr: """
      keeper: line 4: there's a layer with that name already
      keeper: line 5: there's no template with that name
      keeper: line 6: there's no layer with that name
      keeper: line 7: the line has a control character
      keeper: line 8: expected layer, text, clock, start, stop, on, off, follow, unfollow, reset or tenths, and a layer's name
      keeper: line 9: expected nothing after the layer's name
      keeper: line 10: that layer has no clock
      keeper: line 11: expected clock LAYER up|down TIME, with a time like 12:00, 24 or 4.9

      """,
  })
}

test "text on a running leader is refused for its tie" {
  input = "layer game game\nlayer shot shot\nclock game down 12:00\nclock shot down 24\non game\n"
    + "on shot\nfollow shot game\nstart game\ntext game END\n"
  expect_run(one_row, input, Ending {
    exit_code: 1,
    picture: "[ 12:00][  24]\n",
    stderr: "keeper: line 9: that layer's clock is a leader or a follower, so end the tie first\n",
  })
}

test "a clock keeps the form of its time, less any leading zeros" {
  var templates = "screen 10 4\n", input = ""
  for row, clock in ["down 05:00", "up 121:05", "down 007", "up 0:04.5"] {
    templates.add("template r{row} 0 {row} center\nstep 1 \"[______]\"\n")
    input.add("layer r{row} r{row}\nclock r{row} {clock}\non r{row}\n")
  }

  picture = "[ 5:00 ]\n[121:05]\n[  7   ]\n[0:04.5]\n"
  expect_run(templates, input, Ending { picture }, options: "--rate 59.94")
}

test "art may have quotation marks, a second run of underscores, or no field" {
  templates = "\u{feff}# Two layers.\r\nscreen 16 2\r\n\r\ntemplate quote 0 0 left\r\n"
    + "\tstep 9000 \"say \"___\" __\"\r\n\tstep 1 \"later ___\"\r\n"
    + "template live 2 1 left\r\n  step 1 \"LIVE\""
  input = "layer q quote\nlayer l live\ntext q hi\ntext l unseen\non q\non l\n"
  expect_run(templates, input, Ending { picture: "say \"hi \" __\n  LIVE\n" })
}

test "a template that's off the screen stops the match from starting, even if it isn't used" {
  templates = """
    screen 30 1
    template game 0 0 right
    step 1 "[______]"
    template shot 30 0 right
    step 1 "[____]"
    """
  expect_run(templates, "layer game game\non game\n", Ending {
    exit_code: 2,
    stderr: "keeper: bug: line 4: that place is off the screen\n",
  })
}

test "a rate that isn't in the table stops the match from starting" {
  refusal = Ending {
    exit_code: 2,
    stderr: "keeper: --rate must be 23.976, 24, 25, 29.97, 30, 50, 59.94 or 60 (see --help)\n",
  }

  expect_run(one_row, "layer game game\non game\n", refusal, options: "--rate 48")
}
