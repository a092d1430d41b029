# Notes

## Open questions about the spec
- **Is a renderer that hangs to count as crashed?** The spec names only crashes, so the keeper waits
  for it. The last picture stays, with its clocks frozen and no warning, and the keeper can't exit,
  until someone kills the renderer. A time limit could report it as down, but couldn't end it.
- **What should a number with no room show?** Part of it would be a wrong time or score, so it shows
  `…`, as when a clock at the screen's edge goes from 99:59 to 100:00. It could move left instead.
- **Should the match end with its input?** It does, so if the program that sends the cues dies, the
  bug goes off air and the clocks are lost. The exit code doesn't say if the renderer was down.
- **May a clock be reset?** The spec says that a clock counting down never shows more time than on
  the previous frame, but a shot clock has to go back to 24. Here the operator may put a new clock on
  a layer, and the rule holds for each clock from when it's set. That's refused while the old clock
  runs, so a slip of the hand can't make a running clock jump.
- **When is a cue?** It belongs to the output frame during which the keeper reads it. Cues carry no
  time of their own: a backdated stop would have to turn a clock back, or show the wrong value.
- **What is the frame that the clocks imply?** A clock's layer is at the number of frames that its
  clock has run. Any other layer is at the number of output frames since the operator put it on air.
- **What if the template file changes during a match?** The renderer has to come back with the same
  templates, so the keeper reads the file once, and each renderer loads that copy of it.
- **Where does the picture go?** The spec names no video output. The renderer draws on a grid of
  characters, which the keeper prints.

## Rules that must always hold
1. A running clock shows the time of the whole frames since its start cue, at the output frame rate.
2. A clock never counts backward: one counting down never shows more time than on the previous frame,
   and one counting up never shows less.
3. A stopped clock shows exactly its value at the stop cue.
4. After a crash, every layer that was on air is on air again, in the same stacking order, from the
   same template, and at the frame that the clocks imply.
5. A layer's text is set before it goes on air.
6. A mistyped command changes nothing on air, and doesn't stop the keeper.
7. A command changes only the layer that it names, and only `on` and `off` change the stacking order.
8. Each picture has just the layers that are on air, as they are on its frame.
9. However long a text is, it never covers any of another on-air layer that it wouldn't cover if it
   fitted.

## Other rules
- A countdown changes its last digit once a whole second or tenth has run, so it shows 0 only when
  time is up. It then still counts as running, until its stop cue.
- Stopping a clock keeps the part of a second that had run. A clock runs whether or not it's on air.
- 23.976, 29.97 and 59.94 are the exact NTSC rates, so a clock keeps real time at them too.
- `text` replaces a layer's clock, and like `clock` it's refused while that clock runs.
- A repeated `start`, `stop`, `on` or `off` changes nothing. To raise a layer, take it off and on.
- A layer's name can be used only once. A new layer's text is empty.
- A command with a control character inside it, even a tab or a right-to-left mark, is refused. Each
  refusal is reported on standard error, with its line's number.
- A clock drops a leading zero, so one that's set to `05:00` shows `5:00`.
- A layer's *own cells* are those that its art takes on that frame when its text fits its field.
  Where templates overlap, the higher layer's own cells hide the lower's.
- A text or a clock that's wider than its field pushes the rest of the art to the right. Both stop at
  the first cell beyond their own that's the own cell of another layer on air, above or below. Text
  also stops at a higher layer, and at the screen's edge.
- Pushed art with no room is dropped. Text with no room is cut and ends in `…`, and is whole again
  once there's room. A number is never cut in two.
- A field that runs off the screen ends at the edge, and its text is aligned in what's left.
- Each Unicode code point takes one cell, so wide characters and separate accents shift their row.
- A layer's blanks hide what's below them.
- Frames that pass while the renderer or the output is slow are dropped. Cues are still taken.
- While standard error is slow, the reports of refusals wait, and the keeper doesn't exit until
  they're read. They hold up no cue and no picture.
- A renderer that's down is tried again on every frame, without end.
- When standard input ends, the keeper draws one more frame and exits. It saves nothing, so a match
  doesn't outlive the keeper's own process.
