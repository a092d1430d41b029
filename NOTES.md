# Notes

## Open questions about the spec
- **May a clock be reset?** The spec says that a clock counting down never shows more time than on
  the previous frame, but a shot clock has to go back to 24. Here the operator may put a new clock on
  a layer, and the rule holds for each clock from when it's set. That's refused while the old clock
  runs, so a slip of the hand can't make a running clock jump.
- **When is a cue?** It belongs to the output frame during which the keeper reads it. Cues carry no
  time of their own: a backdated stop would have to turn a clock back, or show the wrong value.
- **What is the frame that the clocks imply?** A clock's layer is at the number of frames that its
  clock has run. Any other layer is at the number of output frames since the operator put it on air.
- **What if the template file changes during a match?** The renderer has to come back with the same
  templates, so the keeper reads the file once, and each renderer loads that copy of it.
- **Where does the picture go?** The spec names no video output. The renderer draws on a grid of
  characters, which the keeper prints.

## Rules that must always hold
1. A running clock shows the time of the whole frames since its start cue, at the output frame rate.
2. A clock never counts backward: one counting down never shows more time than on the previous frame,
   and one counting up never shows less.
3. A stopped clock shows exactly its value at the stop cue.
4. After a crash, every layer that was on air is on air again, in the same stacking order, from the
   same template, and at the frame that the clocks imply.
5. A layer's text is set before it goes on air.
6. A mistyped command changes nothing on air, and doesn't stop the keeper.
