# Character Generator Keeper
Keeps a score bug on air for a whole match. It takes the operator's commands and the clocks' cues,
and drives a renderer written in C (cg/), which runs in a process of its own. If that crashes or
hangs, the keeper starts it again with the same templates, and puts every layer back at the frame
that the clocks imply.

    stet build
    (cat examples/tip-off.txt; sleep 2) | tmp/main examples/basketball.cg

It prints the picture whenever that changes:

    frame 25
    ▌    HAWKS  0 │   OTTERS  0 │  11:59 ·│   23 ▐
    ▌   ›    Brought to you by Café Núñez     ‹   ▐

A crash shows as a line such as `frame 31: the renderer is down`. To go on typing commands yourself,
at another frame rate, until Ctrl-D:

    cat examples/tip-off.txt - | tmp/main examples/basketball.cg --rate 59.94

The rate is 23.976, 24, 25 (the default), 29.97, 30, 50, 59.94 or 60. The program needs the folder
main.foreign that's built beside it. It exits with 1 if it refused any command, and with 2 if it
couldn't start, read its input or write its output. If the renderer crashes while it first loads the
templates, before the match begins, the keeper exits with 101.

## If the renderer hangs
A renderer that leaves a call unanswered for one second is reported as down, within half a second
more. Commands and cues are taken as usual meanwhile.

- If it's stuck inside the library, it's ended and started again. Every layer is back within three
  seconds of the hang, plus any time that the templates take to load, which has no limit.
- **If its process is frozen from outside, as by SIGSTOP, the keeper can't end it.** It stays down
  until someone thaws or kills it, and then every layer comes back. One that's stuck while it loads
  the templates has to be killed too, and before the match begins that isn't reported.
- If the input ends during a hang or a crash in a match, even one on the last frame, the keeper waits up
  to 10 seconds to draw its last picture. It exits within 15 seconds, with its usual code.

## Commands
One to a line, on standard input. A line that begins with `#` is a comment.

| Command | What it does |
|-|-|
| `layer NAME TEMPLATE` | Builds a layer, off air |
| `text LAYER TEXT` | Sets its text, such as a score, to the rest of the line |
| `clock LAYER up TIME`, `clock LAYER down TIME` | Gives it a new, stopped clock, which keeps the form that TIME has: `12:00`, `24`, `4.9` or `0:45.3` |
| `start LAYER`, `stop LAYER` | Cues its clock |
| `on LAYER`, `off LAYER` | Takes it on air, on top of the others, or off air |
| `follow LAYER LEADER` | Makes its clock a *follower* of LEADER's, in place of any that it followed |
| `follow LAYER LEADER hide` | Does the same, and blanks its text while both count down and it needs more frames than LEADER to reach zero |
| `unfollow LAYER` | Ends that tie, and any hiding. If its clock is started, it runs on from its present value |
| `reset LAYER`, `reset LAYER TIME` | Gives a follower a new clock, which counts the same way and is started if the old one was. It begins at TIME, or else at the time of the layer's last `clock` |
| `tenths LAYER SECONDS` | Makes its countdown show seconds and tenths, with no minutes, while it has less than SECONDS left. That's a whole number from 1 to 60 |
| `tenths LAYER off` | Puts its clock back in its own form |

`clock` and `text` are refused on a started clock that counts up or has time left. A countdown that
has run out needs no `stop` first, so the next period is `clock game down 12:00` and `start game`.

A follower keeps its own `start` and `stop`, but only counts while its leader runs and has time left.
So `stop game` holds the shot clock and every penalty clock. A clock can't be both a leader and a
follower, and `text` is refused on either. A tie outlasts a new `clock`, as for the next period.

In the example, the shot clock follows the game clock with `hide`. A whistle is `stop game`. A new
possession is `reset shot`, which gives 24 even after a `reset shot 14`. The shot clock is blank
whenever it can't run out before the period does.

The example also has `tenths game 60` and `tenths shot 5`, so the game clock goes 1:01, 1:00, 59.9,
59.8, and ends on 0.0. The setting outlasts `clock` and `reset`, but not `text`. It makes no
difference to a clock that counts up, or whose own form has tenths.

`tenths` shows straight away, **unless that would put time back on the clock.** A clock at 44.3 reads
0:45 in its own form. So after `tenths game off`, or a lower number such as 5, it finishes that second
first: 44.3, 44.2, 44.1, 0:44. If it's stopped, it stays at 44.3 until it runs on or is set again.

## Templates
A template file is UTF-8, and `#` begins a comment line. examples/basketball.cg is a whole one.

| Line | What it says |
|-|-|
| `screen COLUMNS ROWS` | The picture's size in characters, each from 1 to 1000. This comes first |
| `template NAME COLUMN ROW ALIGNMENT` | Begins a template, one row high, at that place, counted from 0. Its text goes `left`, `center` or `right` |
| `step FRAMES "ART"` | Shows ART for that many frames. A template's steps loop. The first run of `_` is where the text goes |

A text that's wider than its field grows to the right, until it meets another layer that's on air or
the screen's edge. If it still has no room, it's cut and ends in `…`. NOTES.md has the exact rule.

**A cut never leaves part of a number,** in a text, a clock or art. `…` stands in place of all of it,
and nothing else goes: `Crowd of …`, but `WARRIORS 102…`. Art that's cut outside a number gets no mark.

A *number* is a run of decimal digits, in any script of Unicode 17, along with any single character but
a plain space that stands between two of them. So `12,500`, `555-0100` and `102–99` are one each, and
`12 500` is two. The text, and the art on each side of it, are read apart.

**A higher layer may still hide part of a number that lies under it,** with no mark, as the example's
alert can on the sponsor's line.

## What's proved
A clock's *value* is its time in its own form. It *shows* that value, or tenths, or nothing if it's
hidden.

**The clocks**
- A clock's value is the time that it was set to, plus or minus the whole seconds or tenths in the
  frames that it has run, at the output's rate. A countdown stays at zero.
- `start` starts a clock and `stop` stops it. A running clock that isn't a follower gains every frame
  that passes. Time alone changes no layer's settings, no tie and no stacking order.
- A started follower gains exactly the frames that its leader runs until the leader reaches zero,
  however many frames pass at once.
- Only a clock's own `clock` or `reset` can turn it back, in its value or in what it shows. No
  `start`, `stop`, `follow` or `unfollow` makes it jump.
- While a started clock counts up or has time left, no command takes it away or turns it around, and
  the only one that changes its value is a follower's own `reset`.
- A stopped clock has exactly its value at the stop cue, until its own `start`, `clock`, `reset` or
  `text`.
- A follower is hidden just when it has `hide`, both count down and it needs more frames to reach zero
  than its leader. With no new command, a started follower stays hidden or stays shown.
- A clock shows the form that its `tenths` setting asks for, from the frame of the command on. The one
  exception is where that would show more time than before, and then it shows tenths.
- `tenths` changes no clock's value, and no frame on which a clock runs out, shows zero, is held or is
  hidden. The setting outlasts every command but `tenths` and `text`.
- No two times that a clock can be set to are written alike. That they're written as 12:00 or 4.9 is
  only tested.

**The commands**
- Once a line has been read as a command, it's carried out or refused just once, on the frame that's
  going out. Which command a line's words stand for is only tested.
- A command does to its own layer what the table above says, and leaves the other layers alone. It
  changes no other clock's current value, even a follower's. Only `follow` and `unfollow` change a tie.
- Only `on` and `off` change what's on air, or its order. `on` adds a layer on top, unless it's on
  air already, and `off` leaves the others in their order.
- A command that's typed correctly is refused just when it:
  - names an unknown layer or template, or builds a layer twice
  - starts, stops, ties, unties or sends `tenths` to a layer that has no clock
  - sends `clock` or `text` to a started clock that counts up or has time left
  - sends `text` to a leader or a follower
  - resets anything but a follower
  - would make a clock both a leader and a follower.
- A line that's mistyped or refused changes no layer or clock. Neither reading a command nor carrying
  it out can panic. No command gives a layer a name, a template or a text with a zero byte, which C
  couldn't take.
- During a match, the keeper's own code makes no log or print call that would hold up the cues until
  it's read. This doesn't cover Stet's own message about a crash: if standard error is stalled, that
  can hold the keeper up for about a quarter of a second.

**The renderer**
- The layers that are sent for a frame are those on air, in their order. Each has its template, its
  text or what its clock shows (or an empty text if that's hidden), and the frame that the clocks
  imply. They're worked out after any wait for the renderer to restart.
- Whenever the renderer is asked to draw, the calls that it has accepted leave it with just those
  layers on air, in that order, with those templates, texts and frames.
- A layer never goes on air until the renderer has built it and accepted its text and its frame.
- At the start, and after a call that's refused, times out or crashes, no layer is sent or drawn
  until the renderer has accepted a reset, which empties it. The next picture then has every layer
  put back. It's reset only at the start, or after a frame that got no picture.

These proofs stop at the calls into C. They take it that each call does what cg/cg.h says, that a
renderer which has crashed refuses calls until it's reset, and that a call which has timed out does
nothing after that reset. They say which layers the renderer is given for each picture. They don't say
how it draws them, that a working renderer always gives a picture, that the keeper goes on drawing,
or that it ever gets the renderer back.

## What's checked as it runs
- The system's clock never goes backward. If it did, the keeper would stop.
- No name or text that goes to C holds a zero byte. If one did, the renderer would show as down.

## What's only tested
- Splitting the input into lines and reading their words, the options, the frame rates' table, the
  messages, the exit codes and printing the pictures. One test runs the whole keeper through generated
  commands and crashes, beside a model that ticks three layers, with their ties and tenths, a frame at a
  time.
- Noticing a crash, and coming back from it with the same templates. test/crashes.py kills the real
  renderer between calls, inside them and as it restarts, and checks the pictures that come back.
- Noticing a hang, ending it, exiting during it, and all their time limits. In simulated time, each
  kind of call takes a generated time. test/hangs.py freezes the real renderer, and builds a copy in
  which each kind of call gets stuck, or is held up until after the layers are back.
- That the match ends on a picture of its last commands. Generated outages begin on or before the last
  frame, in simulated time, and test/hangs.py kills, freezes and hangs the real renderer on that frame.
- That a follower, or a clock in tenths, comes back on air with the right time. test/followers.py runs
  out a leader of 100,000 followers while the real renderer is frozen.
- That a picture goes out on each frame, and that a cue is read as it arrives, including during a
  restart and over a 45-minute half in simulated time. test/stalls.py pauses the terminal, and
  leaves standard error unread.
- All of the C code, and so how much of a layer's text can be seen. Generated runs of calls compare
  it with a model of what the proofs assume. Generated stacks of layers check that a long text covers
  no more of another layer, and compare the room that it gets with a model's.
- That a cut leaves no part of a number, and takes nothing more. Generated texts and art are cut at
  every width and compared with a model, and each of Unicode's digits is tried.
