# Notes

## Open questions about the spec
None.

## Rules that must always hold
1. A started clock shows the time of the whole frames that it has run, at the output frame rate. It
   runs every frame since its start cue, or if it's a follower, exactly those that its leader runs until
   the leader's time is up. That's so whatever crashes, hangs or is dropped meanwhile.
2. A clock never counts backward: one counting down never shows more time than on the previous frame,
   and one counting up never shows less. Only `clock` and `reset` set a new value. `follow`, `unfollow`
   and a leader's cues never make it jump, and `tenths` never puts time back, even off air or hidden.
3. A stopped clock shows exactly its value at the stop cue, unless it's a follower that's hidden.
   `tenths` may show that value more exactly.
4. Only a follower's own `reset` replaces a started clock that counts up or has time left, even one
   that's held.
5. While both clocks run with no new command, a follower never flickers between hidden and shown. The
   frame on which it's held or hidden, or on which any clock runs out, never depends on `tenths`.
6. A command changes only the layer that it names, and only `on` and `off` change the stacking order.
   But a leader's cues and clock also hold, release, hide and show its followers. A mistyped command
   changes nothing on air, and doesn't stop the keeper.
7. Each picture has just the layers that are on air, as they are on its frame. A late answer from a
   hung renderer never puts an old time, text or stacking order on air.
8. After a crash or a hang, every layer that was on air is on air again, in the same stacking order and
   from the same template, just as it would have shown on that frame without one.
9. A layer's text is set before it goes on air.
10. A hung renderer never leaves an old picture standing for more than a second and a half
    unreported.
11. If the renderer comes back in time, the match ends on a picture that shows every command that was
    taken.
12. However long a text is, it never covers any of another on-air layer that it wouldn't cover if it
    fitted.
13. Running out of room never leaves part of a number on air, in a text, a clock or art.

## Other rules

### Commands
- A cue belongs to the output frame during which the keeper reads it, and carries no time of its own.
- A repeated `start`, `stop`, `on` or `off` changes nothing. To raise a layer, take it off and on.
- A new layer's text is empty. `text` replaces a layer's clock, but is refused on a leader or a
  follower even at zero. A clock is a leader only while it has a follower.
- A command with a control character inside it, even a tab or a right-to-left mark, is refused.

### Clocks
- A clock's layer is at the number of frames that its clock has run. Any other layer is at the number
  of output frames since the operator put it on air.
- A countdown changes its last digit once a whole second or tenth has run, so it shows 0 only when
  time is up. It stays started then, so a follower that has run out runs on after a `reset`.
- A clock that's stopped or held keeps the part of a second that had run. A clock runs whether or not
  it's on air.
- 23.976, 29.97 and 59.94 are the exact NTSC rates, so a clock keeps real time at them too.
- A clock drops a leading zero, so one that's set to `05:00` shows `5:00`.
- A countdown holds its followers from the first frame on which it shows zero. A follower that runs out
  affects no other clock.
- `hide` is part of a tie, so it outlasts a new `clock`, and a second `follow` replaces it. It compares
  frames whether or not the clocks are started. So a follower with time left stays blank once its
  leader's time is up, and one at zero is always shown.
- `reset` without a time takes the time and the form of the layer's last accepted `clock`, even one
  from before the tie. Any `reset` drops the part of a second, and starts the animation again.
- `tenths` compares SECONDS with the time in tenths. So with 60, a clock shows 1:00 for only a tenth.

### The picture
- A layer's *own cells* are those that its art takes on that frame when its text fits its field.
  Where templates overlap, the higher layer's own cells hide the lower's, even with blanks.
- A text or a clock that's wider than its field pushes the rest of the art to the right. Both stop at
  the first cell beyond their own that's the own cell of another layer on air, above or below. Text
  also stops at a higher layer, and at the screen's edge.
- If overlapping templates end in the same cell and both texts grow, the higher layer gets the free
  cells. So rule 12 protects a layer's own cells, and not what it has grown into.
- Art with no room is dropped, pushed or not. Art and text are whole again once there's room. If a
  number in art gives way to `…`, blanks fill its other cells.
- Art doesn't stop at a higher layer that overlaps its own cells, but goes under it. So a long text
  can push a number under that layer.
- A field that runs off the screen ends at the edge, and its text is aligned in what's left.
- Each Unicode code point takes one cell, so wide characters and separate accents shift their row.

### Slowness and outages
- Frames that pass while the renderer or the output is slow are dropped. Cues are still taken.
- While standard error is slow, the reports of refusals wait, and the keeper doesn't exit until
  they're read. They hold up no cue and no picture. Stet's own message about a crash can hold the
  keeper up for about a quarter of a second.
- The keeper reads the template file once, and each renderer loads that copy of it.
- A renderer that's down is tried again on every frame, without end. It's reported once, at the first
  frame that got no picture, so a text that hangs each new renderer keeps it down until it's replaced.
- The limit of one second is for each call. A renderer that answers each sooner is left alone, as is
  one that's idle or waiting on the keeper's own slow output. So several slow calls in one frame can
  hold a picture for longer than a hang may.
- A hang in the very first load of the templates can't be told from a slow load, so the keeper goes on
  waiting even if its input ends.
- The 10 seconds for the last picture run from the input's end, or from the report that the renderer is
  down if that's later. Time spent on slow output, or on slow calls that are each answered, comes on
  top of the 15 seconds that the keeper may take to exit.
