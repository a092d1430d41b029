// Which frame each change goes out on, while the renderer works.

import tasks
import server/scenarios
import ../main { finish, shot_clock, start_match, with_keeper }
import ../renderer { Graphics }
import ./fakes { FakeGraphics }

with scenarios, Graphics = FakeGraphics()

test "a clock changes on the frames that the rate implies" {
  (rate, frames) = each(("25", ["25", "50"]), ("29.97", ["30", "60"]), ("50", ["50", "100"]))
  with_keeper(() => {
    keeper = start_match("--rate {rate}", "down 12:00")
    _ = tasks.sleep(2.5s)
    expect finish(keeper) == ["0", "1 12:00", "{frames[0]} 11:59", "{frames[1]} 11:58"]
  })
}

test "a stopped clock holds its value, and goes on from there" {
  with_keeper(() => {
    keeper = start_match("", "up 44:59")
    _ = tasks.sleep(1.6s)
    keeper.type_text("stop game\n")  // Frame 40.
    _ = tasks.sleep(10s)
    keeper.type_text("start game\n")  // Frame 290.
    _ = tasks.sleep(1s)
    expect finish(keeper) == ["0", "1 44:59", "25 45:00", "300 45:01"]
  })
}

test "a follower holds with its leader, and they change on the same frame" {
  with_keeper(() => {
    keeper = start_match("", "down 12:00")
    keeper.type_text(shot_clock)
    _ = tasks.sleep(400ms)
    keeper.type_text("stop game\n")  // Frame 10.
    _ = tasks.sleep(3.6s)
    keeper.type_text("start game\n")  // Frame 100.
    _ = tasks.sleep(1s)
    expect finish(keeper) == ["0", "1 12:00 24", "115 11:59 23"]
  })
}

test "the next period's clock is taken though nobody stopped the last, and waits for its start" {
  with_keeper(() => {
    keeper = start_match("", "down 0:01")
    keeper.type_text(shot_clock)
    _ = tasks.sleep(2s)
    keeper.type_text("clock game down 12:00\nreset shot\n")  // Frame 50.
    _ = tasks.sleep(2s)
    keeper.type_text("start game\n")  // Frame 100.
    _ = tasks.sleep(1.5s)
    expect finish(keeper) == ["0", "1 0:01 24", "25 0:00 23", "51 12:00 24", "125 11:59 23"]
  })
}

test "a game clock shows each tenth of its last minute, on its own frame" {
  with_keeper(() => {
    keeper = start_match("", "down 1:01")
    keeper.type_text("tenths game 60\n")
    _ = tasks.sleep(63s)
    frames = finish(keeper)
    expect frames[..5] == ["0", "1 1:01", "25 1:00", "28 59.9", "30 59.8"]
    expect frames.size == 603 and frames[602] == "1525 0.0"
  })
}
