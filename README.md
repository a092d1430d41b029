# Character Generator Keeper
The keeper keeps a sports channel's score bug on air for a whole match. A bug is made of *layers*, such
as the game clock, the shot clock, the scores and a sponsor's line, and each is built from a template.
You type commands, and the keeper has a renderer draw the layers on a grid of characters.

The renderer is a C library (cg/) that runs in a process of its own. If it crashes or hangs, the keeper
starts it again with the same templates, and puts every layer back at the frame that the clocks imply.
Viewers see a blink, and no clock loses its place.

## Running a match
Build the keeper, and run the first two seconds of a basketball game:

    stet build
    (cat examples/tip-off.txt; sleep 2) | tmp/main examples/basketball.cg

examples/basketball.cg has the templates, and examples/tip-off.txt has the commands that put the bug on
air and start its clocks. The keeper prints the picture whenever it changes, so a second into the game
you'll see this one:

    frame 25
    ▌    HAWKS  0 │   OTTERS  0 │  11:59 ·│   23 ▐
    ▌   ›    Brought to you by Café Núñez     ‹   ▐

To go on from the tip-off yourself, keep the input open:

    cat examples/tip-off.txt - | tmp/main examples/basketball.cg --rate 59.94

Type `stop game` at a whistle, `start game` when play goes on, `reset shot` for a new possession and
`text home HAWKS  2` for a basket. Ctrl-D ends the input, and the keeper then draws one more picture and
exits. It saves nothing, so a match doesn't outlive its process.

The frame rate is 23.976, 24, 25 (the default), 29.97, 30, 50, 59.94 or 60. The program needs the folder
main.foreign that's built beside it.

| Exit code | What it means |
|-|-|
| 0 | The keeper took every command. |
| 1 | It refused at least one. |
| 2 | It couldn't start, read its input or write its output. |
| 101 | The renderer crashed as it first loaded the templates, or the keeper's second process was killed. |

## Commands
The keeper reads one command from each line of standard input, and a line that begins with `#` is a
comment. A line that it refuses changes nothing, and is reported on standard error with its number.

| Command | What it does |
|-|-|
| `layer NAME TEMPLATE` | Builds a layer, off air |
| `text LAYER TEXT` | Sets its text, such as a score, to the rest of the line |
| `on LAYER`, `off LAYER` | Takes it on air, on top of the others, or off air |
| `clock LAYER up TIME`, `clock LAYER down TIME` | Gives it a new, stopped clock, which keeps the form that TIME has: `12:00`, `24`, `4.9` or `0:45.3` |
| `start LAYER`, `stop LAYER` | Cues its clock |
| `follow LAYER LEADER` | Makes its clock a *follower* of LEADER's, in place of any that it followed |
| `follow LAYER LEADER hide` | Does the same, and blanks its text while both count down and it needs more frames than LEADER to reach zero |
| `unfollow LAYER` | Ends that tie, and any hiding. If its clock is started, it runs on from its present value |
| `reset LAYER`, `reset LAYER TIME` | Gives a follower a new clock, which counts the same way and is started if the old one was. It begins at TIME, or else at the time of the layer's last `clock` |
| `tenths LAYER SECONDS` | Makes its countdown show seconds and tenths, with no minutes, while it has less than SECONDS left. That's a whole number from 1 to 60 |
| `tenths LAYER off` | Puts its clock back in its own form |

A command that's typed correctly is refused just when it:
- names an unknown layer or template, or builds a layer twice
- starts, stops, ties, unties or sends `tenths` to a layer that has no clock
- sends `clock` or `text` to a started clock that counts up or has time left
- sends `text` to a leader or a follower
- resets anything but a follower
- would make a clock both a leader and a follower.

A countdown that has run out stays at zero and needs no `stop`, so the next period is just
`clock game down 12:00` and `start game`.

### Followers
A follower keeps its own `start` and `stop`, but only counts while its leader runs and has time left.
So `stop game` holds the shot clock and every penalty clock. A tie outlasts a new `clock` on either
layer, as for the next period.

In the example, the shot clock follows the game clock with `hide`, so it's blank whenever it can't run
out before the period does. `reset shot` gives 24, even after a `reset shot 14`.

### Tenths
The example also has `tenths game 60` and `tenths shot 5`, so the game clock goes 1:01, 1:00, 59.9,
59.8, and ends on 0.0. The setting outlasts `clock` and `reset`, but not `text`. It makes no
difference to a clock that counts up, or whose own form has tenths. A clock's field needs room for its
tenths, or it shows `…`.

`tenths` shows straight away, **unless that would put time back on the clock.** A clock at 44.3 reads
0:45 in its own form. So after `tenths game off`, or a lower number such as 5, it finishes that second
first: 44.3, 44.2, 44.1, 0:44. If it's stopped or held, it stays at 44.3 until it runs on or is set again.

## Templates
A template file is UTF-8, and `#` begins a comment line. examples/basketball.cg is a whole one.

| Line | What it says |
|-|-|
| `screen COLUMNS ROWS` | The picture's size in characters, each from 1 to 1000. This comes first |
| `template NAME COLUMN ROW ALIGNMENT` | Begins a template, one row high, at that place, counted from 0. Its text goes `left`, `center` or `right` |
| `step FRAMES "ART"` | Shows ART for that many frames. A template's steps loop. The first run of `_` is the *field*, where the text goes |

A step's line takes no comment, and its art runs to the last quotation mark. No plain underscore can
come before the field.

The keeper loads the templates before the match begins. A cue that's sent while they first load counts
only from when they've loaded.

### Long texts
A text that's wider than its field grows to the right, until it meets another layer that's on air or
the screen's edge. If it still has no room, it's cut and ends in `…`. NOTES.md has the exact rule.

**A cut never leaves part of a number,** in a text, a clock or art. `…` stands in place of all of it,
and nothing else goes: `Crowd of …`, but `WARRIORS 102…`. Art that's cut outside a number gets no mark.

A *number* is a run of decimal digits, in any script of Unicode 17, along with any single character but
a plain space that stands between two of them. So `12,500`, `555-0100` and `102–99` are one each, and
`12 500` is two. The text, and the art on each side of it, are read apart.

**A higher layer may still hide part of a number that lies under it,** with no mark, as the example's
alert can on the sponsor's line.

## If the renderer crashes or hangs
The keeper prints a line such as `frame 31: the renderer is down`, and starts the renderer again. It
takes commands and cues as usual meanwhile, so most often you needn't do anything.

A renderer has hung if it leaves a call unanswered for one second, and that's reported within half a
second more. If it's stuck inside the library, every layer is back within three seconds of the hang,
plus any time that the templates take to load, which has no limit.

**The keeper can't end a renderer that's frozen from outside,** as by SIGSTOP, or one that's stuck while
it loads the templates. Before the match begins, it doesn't even report one that's stuck loading. In a
match, every layer comes back once you thaw a frozen renderer, or kill either kind. Killing it takes
`kill -9`, on the process with `src.renderer` in its command. `ps` also shows a second `main`, and
killing that ends the match with 101.

**During a match, don't move the keeper's folder, or rebuild it with changed C code.** Either turns the
next crash into a lasting outage.

If the input ends while the renderer is down, or it goes down on the last frame, the keeper waits up to
10 seconds to draw its last picture. It exits within 15 seconds, with its usual code.

## What's proved
`stet prove` proves these rules for every command and every frame. A clock's *value* is its time in its
own form. It *shows* that value, or tenths, or nothing if it's hidden.

- **A clock keeps time.** Its value is the time that it was set to, plus or minus the whole seconds or
  tenths in the frames that it has run. A started clock gains every frame that passes, or if it's a
  follower, just those that its leader runs before reaching zero.
- **A clock never counts backward.** Only its own `clock` or `reset` can turn it back, and no
  `start`, `stop`, `follow` or `unfollow` makes it jump.
- **A stopped clock has exactly its value at the stop cue,** until its own `start`, `clock`, `reset` or
  `text`.
- **A follower is hidden just when the table says.** With no new command, one that's started stays
  hidden or stays shown.
- **A clock shows the form that `tenths` asks for,** unless that would put time back. The setting changes
  no clock's value, and no frame on which one runs out, is held or is hidden.
- **A command does what the table says, and leaves the other layers alone.** Once a line has been read
  as a command, it's carried out once, on the frame that's going out, unless it's refused for one of
  the reasons listed. Only `on` and `off` change what's on air, or its order.
- **A mistyped or refused line changes nothing.** Neither reading a command nor carrying it out can
  make the keeper panic.
- **The renderer draws with the right layers.** They're those on air, in their order, each with its
  template, its text and the frame that the clocks imply. No layer goes on air before its text is set.
- **The first picture after a crash or a hang has every layer put back.** The renderer is emptied first,
  and the layers are worked out after any wait for it to restart.

The proofs stop at the calls into C. They take it that each call does what cg/cg.h says, that a
renderer which has crashed refuses calls until it's reset, and that a call which has timed out does
nothing after that reset. They don't say how the renderer draws, that the keeper goes on drawing, or
that it ever gets the renderer back. `stet prove --list-claims` lists every claim, with the smaller
ones that are left out here.

Two things are checked as the keeper runs. It stops if the system's clock goes backward, and the
renderer shows as down if a name or a text for it ever holds a zero byte.

## What's only tested
`stet test --scripts` runs the tests. Those in src/scenes/ run the whole keeper in simulated time, and
the scripts in test/ run the built program with its real renderer.

- **Reading and printing are only tested.** That covers which command a line's words stand for, the
  options, the frame rates' table, how a time is written, the messages and the exit codes. One test
  runs generated commands and crashes beside a model that ticks three layers a frame at a time.
- **So is noticing a crash or a hang, and getting the renderer back** with the same templates, in the
  times given above. test/crashes.py kills it between calls, inside them and as it restarts.
  test/hangs.py freezes it, and makes each kind of call stick or come late. test/followers.py runs out
  a leader of 100,000 followers while it's frozen.
- **So is ending the match on a picture of its last commands.** Generated outages begin on or before
  the last frame, and test/hangs.py kills, freezes and hangs the renderer on that frame.
- **So is keeping up with real time.** The tests check that a picture goes out on each frame, and that
  a cue is read as it arrives, even during a restart. test/stalls.py pauses the terminal, and leaves
  standard error unread.
- **So is all of the C code,** which decides how much of a text can be seen and where it's cut.
  Generated calls, stacks of layers and cuts are compared with models, and each of Unicode's digits is
  tried.
