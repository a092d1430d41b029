import ./clocks { Direction }

fn Show.run(edit self, frame: Frames, lines: Str) {
  @advance(frame)
  for line in lines.split(';') { @apply(commands.parse(line) else panic("it's a command")) }
}

fn Show.at(edit self, frame: Frames) -> Text {
  @advance(frame)
  @on_air().map(layer => "{layer.name}={layer.text}@{layer.frame}").join(" ")
}

fn three_layers() -> Show {
  var show = Show(:fps_25, ["t"])
  show.run(0, "layer a t; layer b t; layer c t")
  show
}

test "layers stack in the order that they went on air, and count their frames from then" {
  var show = three_layers()
  show.run(10, "text a Ann; on c; on a; on b")
  expect show.at(15) == "c=@5 a=Ann@5 b=@5"
  show.run(20, "off c; off c; on a")
  expect show.at(20) == "a=Ann@10 b=@10"
  show.run(30, "on c")
  expect show.at(31) == "a=Ann@21 b=@21 c=@1"
}

test "nothing but on and off moves a layer in the stack" {
  var show = three_layers()
  show.run(0, "clock a up 0; on a; on b; on c")
  show.run(0, each("text a Ann", "clock a down 24", "start a", "stop a", "on a", "layer d t"))
  expect show.on_air().map(layer => layer.name) == ["a", "b", "c"]
}

test "a clock runs whether or not it's on air, and its layer's frame follows it" {
  var show = three_layers()
  show.run(10, "clock a down 12:00; start a")
  show.run(60, "on a")
  expect show.at(60) == "a=11:58@50"
  show.run(90, "stop a")
  expect show.at(9000) == "a=11:57@80"
}

test "a clock that's under way takes no clock or text until it's stopped" {
  var show = three_layers()
  show.run(0, "clock a down 24; on a; start a")
  expect show.run(100, each("clock a down 24", "text a 24")) fails Refusal.clock_is_under_way
  expect show.at(100) == "a=20@100"
  show.run(100, "stop a; clock a down 14; start a")
  expect show.at(125) == "a=13@25"
}

test "a started countdown can be replaced from the first frame that shows zero" {
  var show = three_layers()
  show.run(0, "clock a down 2; on a; start a")
  (command, later) = each(("clock a down 24", "a=24@0"), ("text a END", "a=END@100"))
  expect show.run(49, command) fails Refusal.clock_is_under_way
  show.run(50, command)
  expect show.at(100) == later
}

test "a cue for one clock leaves the other alone" {
  var show = three_layers()
  show.run(0, "clock a down 12:00; clock b down 24; on a; on b; start a")
  expect show.at(50) == "a=11:58@50 b=24@0"
  show.run(50, "start b; stop a")
  expect show.at(100) == "a=11:58@50 b=22@50"
}

test "a command that makes no sense is refused" {
  var show = three_layers()
  expect show.run(0, "layer a t") fails Refusal.layer_exists
  expect show.run(0, "layer d u") fails Refusal.no_such_template
  expect show.run(0, each("start a", "stop a")) fails Refusal.not_a_clock
  expect show.run(
    0,
    each("on d", "off d", "text d", "clock d up 0", "start d"),
  ) fails Refusal.no_such_layer
}

// The game clock is a, and the shot clock b follows it. Both start on frame 0.
fn tied(game: Str) -> Show {
  var show = three_layers()
  show.run(0, "clock a {game}; clock b down 24; on a; on b; follow b a; start a; start b")
  show
}

test "a leader's stop holds its follower, which keeps its part of a second" {
  var show = tied("down 12:00")
  show.run(10, "stop a")
  expect show.at(99) == "a=12:00@10 b=24@10"
  expect show.run(99, "clock b down 14") fails Refusal.clock_is_under_way
  show.run(100, "start a")
  expect show.at(114) == "a=12:00@24 b=24@24"
  expect show.at(115) == "a=11:59@25 b=23@25"
}

test "a leader's start releases only the followers that are started" {
  var show = tied("up 0")
  show.run(25, "stop a; clock c up 0; on c; follow c a; start c; stop b")
  show.run(100, "start a")
  expect show.at(150) == "a=3@75 b=23@25 c=2@50"
}

test "a leader holds its follower from the first frame that shows zero" {
  var show = tied("down 0:02")
  expect show.at(49) == "a=0:01@49 b=23@49"
  expect show.at(50) == "a=0:00@50 b=22@50"
  expect show.at(9000) == "a=0:00@9000 b=22@50"
}

test "a follower that runs out affects no other clock" {
  var show = tied("down 12:00")
  show.run(0, "clock c down 2:00; on c; follow c a; start c")
  expect show.at(750) == "a=11:30@750 b=0@750 c=1:30@750"
}

test "a follower that has run out takes a stopped clock, or runs on after a reset" {
  var show = tied("up 0")
  expect show.run(600, "text b --") fails Refusal.clock_is_tied
  (command, later) = each(("clock b down 14", "a=25@625 b=14@0"), ("reset b", "a=25@625 b=23@25"))
  show.run(600, command)
  expect show.at(625) == later
}

test "a tie outlasts a new clock on either layer" {
  var show = tied("down 0:02")
  show.run(500, "stop a; clock a down 12:00")
  show.run(600, "start a")
  expect show.at(625) == "a=11:59@25 b=21@75"
  show.run(625, "stop a; stop b; clock b up 0; start b")
  show.run(700, "start a")
  expect show.at(725) == "a=11:58@50 b=1@25"
}

test "a follower goes on from its present value when its tie is ended or replaced" {
  var show = tied("down 0:02")
  show.run(0, "clock c up 0; start c")
  show.run(100, each("unfollow b", "unfollow b; unfollow b", "follow b c"))
  show.run(100, "unfollow a")
  expect show.at(125) == "a=0:00@125 b=21@75"
  show.run(125, "stop a; text a END")
}

test "a tie that makes no sense is refused, and so is text on a tied clock" {
  var show = tied("down 12:00")
  show.run(0, "stop a; stop b; layer d t; clock d up 0")
  expect show.run(0, each("follow c a", "unfollow c")) fails Refusal.not_a_clock
  expect show.run(0, each("follow e a", "unfollow e")) fails Refusal.no_such_layer
  expect show.run(0, each("follow b c", "follow b e")) fails Refusal.no_leading_clock
  expect show.run(0, "follow d d") fails Refusal.follows_itself
  expect show.run(0, each("follow a b", "follow d b")) fails Refusal.leader_follows
  expect show.run(0, "follow a d") fails Refusal.has_followers
  expect show.run(0, each("text a END", "text b --")) fails Refusal.clock_is_tied
}

test "a reset begins at exactly its time, and the follower stays started and tied" {
  var show = tied("down 12:00")
  show.run(110, "reset b 14")
  expect show.at(134) == "a=11:55@134 b=14@24"
  show.run(135, "stop a")
  expect show.at(200) == "a=11:55@135 b=13@25"
  show.run(200, "reset b 0:04.9")
  show.run(300, "start a")
  expect show.at(305) == "a=11:55@140 b=0:04.7@5"
}

test "a reset keeps a follower stopped, and counting the same way" {
  var show = tied("up 0")
  show.run(10, "stop b; clock b up 5; reset b 7")
  show.run(100, "start b")
  expect show.at(125) == "a=5@125 b=8@25"
}

test "a reset with no time goes back to the last clock command that was accepted" {
  var show = tied("up 0")
  expect show.run(10, "reset b 1.4; clock b down 30") fails Refusal.clock_is_under_way
  show.run(20, "unfollow b; follow b a; reset b")
  expect show.at(20) == "a=0@20 b=24@0"
  show.run(20, "stop b; clock b down 0:30; reset b 14; reset b")
  expect show.at(20) == "a=0@20 b=0:30@0"
}

test "only a follower can be reset" {
  var show = tied("down 12:00")
  expect show.run(0, each("reset a", "reset a 5:00")) fails Refusal.not_a_follower
  expect show.run(0, "reset c") fails Refusal.not_a_clock
  expect show.run(0, "reset d") fails Refusal.no_such_layer
  expect show.run(0, "unfollow b; reset b") fails Refusal.not_a_follower
}

test "hide blanks a follower that needs even one more frame than its leader" {
  var show = tied("down 0:30")
  show.run(150, "follow b a hide; reset b")
  expect show.at(150) == "a=0:24@150 b=24@0"
  show.run(151, "reset b")
  expect show.at(151) == "a=0:24@151 b=@0"
  expect show.at(9000) == "a=0:00@9000 b=@599"
  show.run(9000, each("unfollow b", "follow b a", "stop a; clock a down 12:00"))
  expect show.at(9000).ends_with(" b=1@599")
}

test "a stopped follower is hidden once its leader has less time" {
  var show = tied("down 0:30")
  show.run(0, "follow b a hide; stop b")
  expect show.at(150) == "a=0:24@150 b=24@0"
  expect show.at(151) == "a=0:24@151 b=@0"
}

test "a follower isn't hidden if it's at zero, or if either clock counts up" {
  var show = tied("down 0:02")
  show.run(100, "follow b a hide; stop a; stop b")
  (commands, text) = each(("reset b 0", "0"), ("clock b up 9", "9"), ("clock a up 0", "22"))
  show.run(100, commands)
  expect show.on_air()[1].text == text
}

test "a running follower never flickers, whatever the rate and the clocks' forms" (
  rate: Rate,
  game_tenths: u8,
  late_by: u8,
) {
  var show = Show(rate, ["t"])
  show.run(0, "layer a t; layer b t; clock a down {game_tenths / 10}.{game_tenths % 10}; start a")
  show.run(late_by, "clock b down {game_tenths / 10}; follow b a hide; start b; on b")
  is_hidden = show.on_air()[0].text.is_empty()
  for frame in Int(late_by)..1600 {
    show.advance(frame)
    expect show.on_air()[0].text.is_empty() == is_hidden
  }
}

test "tenths shows straight away, running or stopped, on air or off" {
  var show = three_layers()
  show.run(0, "clock a down 0:45; on a; start a")
  show.run(18, each("tenths a 60", "stop a; tenths a 60", "off a; tenths a 60; on a"))
  expect show.at(18) == "a=44.3@18"
}

test "a second tenths replaces the first, and off does nothing to a clock that has none" {
  var show = tied("down 0:45")
  show.run(0, "tenths a 60; tenths a 40")
  show.run(18, "tenths b off")
  expect show.at(18) == "a=0:45@18 b=24@18"
  expect show.at(128) == "a=39.9@128 b=19@128"
}

test "tenths outlasts clock and reset, but not text" {
  var show = tied("down 12:00")
  show.run(0, "tenths a 60; tenths b 5; stop a; clock a up 0; clock a down 0:30; reset b 4")
  expect show.at(0) == "a=30.0@0 b=4.0@0"
  show.run(0, "unfollow b; text a END; clock a down 0:30")
  expect show.at(0) == "a=0:30@0 b=4.0@0"
}

test "tenths is refused on a layer with no clock" {
  var show = three_layers()
  expect show.run(0, each("tenths a 5", "tenths a off")) fails Refusal.not_a_clock
  expect show.run(0, "tenths d 5") fails Refusal.no_such_layer
}

test "a clock that's stopped or held keeps its tenths after off, until it runs on" {
  var show = tied("down 0:45")
  show.run(0, "tenths a 60; tenths b 60")
  show.run(18, "stop a")
  show.run(50, "tenths a off; tenths b off")
  expect show.at(100) == "a=44.3@18 b=23.3@18"
  show.run(100, "start a")
  expect show.at(107) == "a=0:44@25 b=23@25"
}

test "a new time after off is in the clock's own form straight away" {
  var show = tied("down 0:45")
  show.run(18, "tenths a 60; tenths b 60; tenths a off; tenths b off")
  show.run(18, "stop a; clock a down 0:50; reset b")
  expect show.at(18) == "a=0:50@0 b=24@0"
}

test "with tenths, a follower is held and hidden on the same frames" {
  var show = tied("down 0:02")
  show.run(0, "tenths a 60; tenths b 60; clock c down 1; follow c a hide; tenths c 5; on c")
  expect show.at(25) == "a=1.0@25 b=23.0@25 c=1.0@0"
  expect show.at(26) == "a=1.0@26 b=23.0@26 c=@0"
  expect show.at(49) == "a=0.1@49 b=22.1@49 c=@0"
  expect show.at(9000) == "a=0.0@9000 b=22.0@50 c=@0"
}

type Step = start | stop | take_on | take_off | wait(u8)

// The model ticks: each frame that it runs adds a frame's time, and whole seconds are carried.
test "a clock agrees with one that's ticked a frame at a time" (
  rate: Rate,
  direction: Direction,
  preset: u8,
  steps: List<Step>,
) {
  var show = Show(rate, ["t"])
  show.run(0, "layer a t; clock a {direction.name} {preset}")
  var now = 0, seconds = Int(preset), part = 0, run = 0, is_started = false, is_on_air = false
  for step in steps {
    match step {
      :start => {
        show.run(now, "start a")
        is_started = true
      }
      :stop => {
        show.run(now, "stop a")
        is_started = false
      }
      :take_on => {
        show.run(now, "on a")
        is_on_air = true
      }
      :take_off => {
        show.run(now, "off a")
        is_on_air = false
      }
      :wait(count) => for _ in 0..count {
        now += 1
        if not is_started { continue }
        run += 1
        part += rate.seconds
        if part < rate.frames { continue }
        part -= rate.frames
        if direction is :up { seconds += 1 } else if seconds > 0 { seconds -= 1 }
      }
    }

    expect show.at(now) == if is_on_air { "a={seconds}@{run}" } else { "" }
  }
}
