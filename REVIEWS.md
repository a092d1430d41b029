# Reviews

## 2027-01-07, after `tenths`
Two small bugs, and none in the clocks or in `tenths`. Each case below runs the built program on
examples/basketball.cg, after the commands in examples/tip-off.txt.

### Bugs
**1. A number with a comma is cut in two.**
- Input: `text sponsor Tonight the raffle jackpot is at $1,250,000`, or `text home Crowd of 12,500`.
- Right: `…jackpot is at $…` and `Crowd of …`, as for a number with no comma. NOTES.md says "A number
  is never cut in two, so one with no room shows as `…`."
- Seen: `…jackpot is at $1,250,…` and `Crowd of 12,…`, so part of the number goes on air.

**2. A crash just before the input ends loses the last picture.**
- Input: kill the renderer with SIGKILL, and within the same frame send `text home FINAL 99` and close
  standard input.
- Right: a last picture with `FINAL 99`. NOTES.md says that the keeper "waits up to 10 seconds for a
  renderer that's down to come back for that frame", and this one needs only a frame or two.
- Seen, in 3 runs of 3: `frame 13: the renderer is down`, and an exit with 0 after 0.03 s. `FINAL 99`
  is never drawn.

### For the owner to decide
The documents name the first five of these, and each was seen.
- **`tenths LAYER off` can leave tenths on air for a whole stoppage.** The game clock was stopped at
  44.4, and stayed so after `tenths game off`, with no message. The ticket has `off` show straight
  away, but 0:45 would break SPEC.md. This is the open question in NOTES.md.
- **A frozen renderer stays down** until someone thaws or kills it. If the input ends first, the keeper
  exits with 0 after 10 s, with no last picture.
- **A long name pushes the score off air.** `text home TIMBERWOLVES 102` shows `TIMBERWOLVES…`, with no
  message. `WARRIORS 102 BONUS` shows `WARRIORS …`, though `WARRIORS 102…` would fit.
- **Wide characters and separate accents shift the rest of their row,** clocks included, as with
  `text home 東京アルバルク 102`.
- **A higher layer can hide part of a number,** with no mark. The example's alert leaves `555-0` of a
  sponsor's `555-0100`.
- **A rebuild during a match can turn the next crash into a lasting outage.** In a copy, the C code was
  changed and built again under a running keeper, which replaced the library in main.foreign. After
  the next crash the renderer stayed down, with about 600 lines a second on standard error.
- **Killing the wrong process ends the match.** `ps` shows a second `main`, between the keeper and the
  renderer. SIGKILL on that ends the keeper with 101, and the clocks are lost. README.md has the
  operator kill a frozen renderer, but doesn't say that it's the one with `src.renderer` in its command.

### Tried, with nothing wrong
- The ticket's timed case, with a hidden shot clock and resets, in real time at 23.976, 25 and 59.94.
  All 6,799 pictures matched a separate model, through 175 crashes.
- Crashes by five signals, 1,200 in one match (no growth in open files, and next to none in memory), a
  freeze and a thaw, a library that's stuck (also with SIGALRM blocked), and suspending the keeper.
- Standard error as a closed, full, paused or unread stream, a socket, and standard output's own file.
  If it's stalled, the first crash holds the picture for a quarter of a second more, and no longer.
- Template files that are empty, cut short, doubled, linked or piped. Commands with CR LF, with no last
  line end, sent twice, or piped from the keeper itself. Three seconds' flood of commands, a 100 MB
  text, the largest clock, and odd numbers for `tenths`.
