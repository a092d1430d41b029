// Runs main in simulated time. This file has the helpers for that, and the tests of refusals and
// exit codes. The other tests of the whole keeper are in scenes/, by subject.

import tasks
import server/scenarios { CommandResult, HostProcess, run_command, start_command, write_file }

with scenarios

const templates = """
  screen 20 1
  template clock 0 0 right
    step 1 "_____"
  template sponsor 6 0 left
    step 1 "<_>"
  """

// Runs the scene on a machine whose file `bug` has these templates.
pub fn with_templates(file: Str, scene: fn()) {
  files: [(Str, [u8])] = [("bug", file)]
  scenarios.run(main, autostart: false, files: files, scene)
}

pub fn with_keeper(scene: fn()) { with_templates(templates, scene) }

// Starts with a running clock, whose cue is in the middle of frame 0.
pub fn start_match(options: Str, clock: Str) -> HostProcess {
  keeper = start_command("bug {options}")
  _ = tasks.sleep(8ms)
  keeper.type_text("layer game clock\nclock game {clock}\non game\nstart game\n")
  keeper
}

// Ties a started shot clock to the game clock.
pub const shot_clock =
  "layer shot clock\nclock shot down 24\non shot\nfollow shot game\nstart shot\n"

// Returns each frame's number and picture on one line.
pub fn finish(keeper: HostProcess) -> List<Text> {
  keeper.close_input()
  expect keeper.wait_for_exit(1s) == 0
  keeper.stdout().split_text("frame ").list()[1..].map(frame => frame.words().list().join(" "))
}

test "a line that's refused is reported, and the rest are obeyed" {
  with_keeper(() => {
    result = run_command("bug", input: "layer a sponsor\n\non b\non a\ntext\ntext a Acme")
    expect result.exit_code == 1
    expect result.stdout.ends_with("\n      <Acme>\n")
    expect result.stderr
      == "keeper: line 3: there's no layer with that name\n"
        + "keeper: line 5: expected layer, text, clock, start, stop, on, off, follow, unfollow, reset "
        + "or tenths, and a layer's name\n"
  })
}

test "a mistyped line changes nothing on air, whatever its bytes" {
  mistake = each(
    concat(["text a x\0y"]),
    concat(["text a ", [0xff]]),
    concat(["off a\rb"]),
    concat(["clock a up 99999999999999999999"]),
    concat(["off ", "a".repeat(100_000)]),
  )
  with_keeper(() => {
    input =
      concat(["layer a sponsor\ntext a Acme\non a\n", mistake, "\nlayer b clock\ntext b 7\non b\n"])
    keeper = start_command("bug", piped_input: input)
    expect keeper.wait_for_exit(1m) == 1
    expect keeper.stdout().ends_with("\n    7 <Acme>\n") and not keeper.stdout().contains("down")
    expect keeper.stderr().starts_with("keeper: line 4: ") and keeper.stderr().count("\n") == 1
  })
}

test "it doesn't start without good templates and a known rate" {
  with_keeper(() => {
    write_file("wrong", "screen 9 1\nlayer")
    for (arguments, message) in [
      ("gone", `"gone": no such file or folder`),
      ("wrong", "wrong: line 2: expected screen, template or step"),
      ("bug --rate 0", "--rate must be 23.976, 24, 25, 29.97, 30, 50, 59.94 or 60 (see --help)"),
    ] {
      expect run_command(arguments) == CommandResult { exit_code: 2, stderr: "keeper: {message}\n" }
    }
  })
}

test "it ends if the output is closed, though its input is still open" {
  with_keeper(() => {
    keeper = start_match("", "up 0")
    keeper.close_output()
    expect keeper.wait_for_exit(1m) == 2
  })
}
