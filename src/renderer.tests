// These tests call the real C library.

const basketball: Str = embed "../examples/basketball.cg"

test "the example's templates load" {
  expect Renderer.open(basketball).template_names()
    == ["home", "away", "game_clock", "shot_clock", "sponsor", "alert"]
}

test "lines may end in CR LF, and the last needn't end" {
  expect Renderer.open("screen 9 1\r\ntemplate a 0 0 left\r\n\tstep 1 \"\"").template_names()
    == ["a"]
}

fn load_error(file: Str) -> Text {
  _ = Renderer.open(file) catch e { return "{e.line}: {e.message}" }
  "none"
}

test "a wrong screen or template line is reported with its number" {
  for (file, error) in [
    ("", "1: the file ends with no template"),
    ("\nlayer", "2: expected screen, template or step"),
    ("screen 9\0 1", "1: the line has a zero byte"),
    ("screen 0 1", "1: expected screen COLUMNS ROWS, each from 1 to 1000"),
    ("screen 9 99999999999999999999", "1: expected screen COLUMNS ROWS, each from 1 to 1000"),
    ("screen 9 1\nscreen 9 1", "2: there's a screen line already"),
    ("template a 0 0 left", "1: the screen line has to come first"),
    ("screen 9 1\ntemplate a 0 -1 left", "2: expected template NAME COLUMN ROW left|center|right"),
    ("screen 9 1\ntemplate a 0 0 top", "2: expected template NAME COLUMN ROW left|center|right"),
    ("screen 9 1\ntemplate a 9 0 left", "2: that place is off the screen"),
    ("screen 9 1\ntemplate a 0 1 left", "2: that place is off the screen"),
    ("screen 9 1\nstep 1 \"x\"", "2: a step has to follow a template line"),
  ] {
    expect load_error(file) == error
  }
}

test "a template's steps are checked" {
  bad_step = `3: expected step FRAMES "ART", with at least 1 frame`
  for (rest, error) in [
    ("", "3: the last template has no step"),
    ("template b 0 0 left", "3: the template before this one has no step"),
    ("step 1 \"x\"\ntemplate a 0 0 left", "4: there's a template with that name already"),
    ("step 1 \"a\tb\"", "3: the art has a control character"),
    (`step 0 "x"`, bad_step),
    (`step 1`, bad_step),
    (`step 1 "`, bad_step),
    (`step 1 x"x"`, bad_step),
    (`step 1 "x" y`, bad_step),
  ] {
    expect load_error("screen 9 1\ntemplate a 0 0 left\n{rest}") == error
  }
}
