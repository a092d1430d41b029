# Reviews

## 2027-01-07, after `tenths`
Two small bugs, and none in the clocks or in `tenths`. Each case below runs the built program on
examples/basketball.cg, after the commands in examples/tip-off.txt.

### Bugs
**1. A number with a comma is cut in two.**
- Input: `text sponsor Tonight the raffle jackpot is at $1,250,000`, or `text home Crowd of 12,500`.
- Right: `…jackpot is at $…` and `Crowd of …`, as for a number with no comma. NOTES.md says "A number
  is never cut in two, so one with no room shows as `…`."
- Seen: `…jackpot is at $1,250,…` and `Crowd of 12,…`, so part of the number goes on air.

**2. A crash just before the input ends loses the last picture.**
- Input: kill the renderer with SIGKILL, and within the same frame send `text home FINAL 99` and close
  standard input.
- Right: a last picture with `FINAL 99`. NOTES.md says that the keeper "waits up to 10 seconds for a
  renderer that's down to come back for that frame", and this one needs only a frame or two.
- Seen, in 3 runs of 3: `frame 13: the renderer is down`, and an exit with 0 after 0.03 s. `FINAL 99`
  is never drawn.

### For the owner to decide
The documents name the first five of these, and each was seen.
- **`tenths LAYER off` can leave tenths on air for a whole stoppage.** The game clock was stopped at
  44.4, and stayed so after `tenths game off`, with no message. The ticket has `off` show straight
  away, but 0:45 would break SPEC.md. This is the open question in NOTES.md.
- **A frozen renderer stays down** until someone thaws or kills it. If the input ends first, the keeper
  exits with 0 after 10 s, with no last picture.
- **A long name pushes the score off air.** `text home TIMBERWOLVES 102` shows `TIMBERWOLVES…`, with no
  message. `WARRIORS 102 BONUS` shows `WARRIORS …`, though `WARRIORS 102…` would fit.
- **Wide characters and separate accents shift the rest of their row,** clocks included, as with
  `text home 東京アルバルク 102`.
- **A higher layer can hide part of a number,** with no mark. The example's alert leaves `555-0` of a
  sponsor's `555-0100`.
- **A rebuild during a match can turn the next crash into a lasting outage.** In a copy, the C code was
  changed and built again under a running keeper, which replaced the library in main.foreign. After
  the next crash the renderer stayed down, with about 600 lines a second on standard error.
- **Killing the wrong process ends the match.** `ps` shows a second `main`, between the keeper and the
  renderer. SIGKILL on that ends the keeper with 101, and the clocks are lost. README.md has the
  operator kill a frozen renderer, but doesn't say that it's the one with `src.renderer` in its command.

### Tried, with nothing wrong
- The ticket's timed case, with a hidden shot clock and resets, in real time at 23.976, 25 and 59.94.
  All 6,799 pictures matched a separate model, through 175 crashes.
- Crashes by five signals, 1,200 in one match (no growth in open files, and next to none in memory), a
  freeze and a thaw, a library that's stuck (also with SIGALRM blocked), and suspending the keeper.
- Standard error as a closed, full, paused or unread stream, a socket, and standard output's own file.
  If it's stalled, the first crash holds the picture for a quarter of a second more, and no longer.
- Template files that are empty, cut short, doubled, linked or piped. Commands with CR LF, with no last
  line end, sent twice, or piped from the keeper itself. Three seconds' flood of commands, a 100 MB
  text, the largest clock, and odd numbers for `tenths`.

## 2027-01-07, a second look at the same code
Two more small bugs, both in how a row is cut, and none in the clocks or in coming back from a crash.
A case that gives no template of its own runs on examples/basketball.cg, after examples/tip-off.txt.

### Bugs
**1. A long text cuts a number in the template's art in two, with no mark.**
- Input: this template file, and the commands `layer s sponsor`, `on s` and `text s Mario's Pizzeria`.

      screen 32 1
      template sponsor 0 0 left
      step 1 "__________ Tickets 555-0100"

- Right: the whole number, or none of it. NOTES.md lets pushed art with no room be dropped, but goes
  on, "A number is never cut in two". What's left here looks whole, and is wrong.
- Seen: `Mario's Pizzeria Tickets 555-010`, with no message. It happens at another layer too: the art
  `Lap __/200`, with the text `100` and a layer right after it, shows `Lap 100/20`.

**2. A number is cut between two digits if they aren't ASCII.**
- Input: `text home Crowd of １２５００`, in full-width digits, or the same in Arabic-Indic, `١٢٥٠٠`.
- Right: `Crowd of …`, by the same rule.
- Seen: `Crowd of １２５…`, and likewise the first three Arabic-Indic digits.
- The first review's comma isn't the only separator that gets a number cut, either. `12 500` with a
  narrow no-break space leaves `12 …`, and `555-0100` leaves `555-…`.

### For the owner to decide
The documents name or allow the first five of these, and each was seen.
- **The next period's clock is refused if nobody stopped the last one at 0.0.** After the game clock
  runs out, `clock game down 12:00` is refused, since it still counts as running. `start game` is then
  taken, and 0.0 stays on air beside a blank shot clock. The only sign is one line on standard error.
- **`tenths` can take a clock off air for its last seconds.** A field of `__` at the end of its art,
  with another layer right after it, fits 24. With `tenths s 5` it shows `…` in place of 4.0, and the
  command gives no warning.
- **A hang-up or a stray Ctrl-C loses the match.** SIGHUP, SIGINT and SIGTERM each end the keeper at
  once, and it saves nothing.
- **A start cue that's sent while the templates first load takes effect when they've loaded.** With
  30,000 templates that took 2 s, so a clock that was stopped 6 s after its cue showed 3.9. With 1,000
  templates, the whole start takes about 0.01 s.
- **An underscore in a template's art takes the text.** `@hawks_tv ______` with the text `24` shows
  `@hawks24tv ______`, and there's no way to write a plain underscore before the field.
- **A plain `kill` doesn't end the renderer.** It ignores SIGTERM, and a frozen one stayed down until
  SIGKILL. README.md has the operator kill it, but doesn't say that this takes `kill -9`.
- **A comment after a step goes on air if it ends in a quotation mark.** `step 1 "[__]" # was "[____]"`
  shows `[24]" # was "[____]`. With `# narrow` in its place, the file is refused.
- **Renaming the keeper's folder during a match turns the next crash into a lasting outage,** as the
  first review's rebuild did. Replacing the program or main.foreign with an equal copy does no harm.

### Tried, with nothing wrong
- A whole 12:00 period in real time at 60 frames a second, with about 50 commands a second. It showed
  0.0 on frame 43,200, at 720.005 s, and memory and open files didn't grow after the first minute.
- Freezing the renderer as it restarts, on a large screen, and just before a 3 MB text, and freezing
  the process between it and the keeper. In 40 runs, each was reported within 1.1 s, and the stop cue
  was right to a tenth. One match went through 80 freezes and thaws.
- README.md's command on a real terminal, with Ctrl-C, Ctrl-Z, Ctrl-D and a crash during Ctrl-S. Ending
  the keeper by four signals left no process behind, even with a frozen renderer.
- Two writers on standard input at once, through ten crashes. Standard input and output that are
  closed or non-blocking, a full disk, and starting through a link or with an empty environment.
- Commands with a byte-order mark, no-break spaces, joined emoji or odd times. 5,000 layers on air
  through a crash, and a full screen of 1000 by 1000 four-byte characters.
- 400,000 generated template files, with calls on those that loaded, through cg/ alone under the
  address and undefined-behavior sanitizers.
