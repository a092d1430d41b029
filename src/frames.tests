test "only whole frames count" {
  expect Rate.fps_25.frame_at(0s) == 0
  expect Rate.fps_25.frame_at(39_999us) == 0
  expect Rate.fps_25.frame_at(40ms) == 1
}

test "an hour has the right number of frames at each rate" {
  expect Rate.all.map(rate => rate.frame_at(1h))
    == [86_313, 86_400, 90_000, 107_892, 108_000, 180_000, 215_784, 216_000]
}

test "a frame begins at its start, and no sooner" (rate: Rate, earlier_frame: u32) {
  frame = Int(earlier_frame) + 1
  expect rate.frame_at(rate.start_of(frame)) == frame
  expect rate.frame_at(rate.start_of(frame) - 1us) == frame - 1
}
