# Character Generator Keeper
Keeps a score bug on air for a whole match. It takes the operator's commands and the clocks' cues,
and drives a renderer written in C (cg/), which runs in a process of its own. If that crashes, the
keeper starts it again with the same templates, and puts every layer back at the frame that the
clocks imply.

    stet build
    (cat examples/tip-off.txt; sleep 2) | tmp/main examples/basketball.cg

It prints the picture whenever that changes:

    frame 25
    ▌    HAWKS  0 │   OTTERS  0 │  11:59 ·│   23 ▐
    ▌   ›    Brought to you by Café Núñez     ‹   ▐

A crash shows as a line such as `frame 31: the renderer is down`. To go on typing commands yourself,
at another frame rate, until Ctrl-D:

    cat examples/tip-off.txt - | tmp/main examples/basketball.cg --rate 59.94

The rate is 23.976, 24, 25 (the default), 29.97, 30, 50, 59.94 or 60. The program needs the folder
main.foreign that's built beside it. It exits with 1 if it refused any command, and with 2 if it
couldn't start, read its input or write its output.

## Commands
One to a line, on standard input. A line that begins with `#` is a comment.

| Command | What it does |
|-|-|
| `layer NAME TEMPLATE` | Builds a layer, off air |
| `text LAYER TEXT` | Sets its text, such as a score, to the rest of the line |
| `clock LAYER up TIME`, `clock LAYER down TIME` | Gives it a new, stopped clock, which keeps the form that TIME has: `12:00`, `24`, `4.9` or `0:45.3` |
| `start LAYER`, `stop LAYER` | Cues its clock |
| `on LAYER`, `off LAYER` | Takes it on air, on top of the others, or off air |

To reset a shot clock, send `stop shot`, `clock shot down 24` and `start shot`.

## Templates
A template file is UTF-8, and `#` begins a comment line. examples/basketball.cg is a whole one.

| Line | What it says |
|-|-|
| `screen COLUMNS ROWS` | The picture's size in characters, each from 1 to 1000. This comes first |
| `template NAME COLUMN ROW ALIGNMENT` | Begins a template, one row high, at that place, counted from 0. Its text goes `left`, `center` or `right` |
| `step FRAMES "ART"` | Shows ART for that many frames. A template's steps loop. The first run of `_` is where the text goes |

## What's proved
- A clock's value is its preset, plus or minus the whole seconds or tenths in the frames that it has
  run, at the output's rate. A countdown stays at zero.
- A clock's value never goes backward from one frame to a later one, and no cue makes it jump. No
  command takes a running clock away, turns it around or changes its current value.
- A stopped clock has exactly its value at the stop cue, on every later frame.
- A command that the show refuses leaves it as it was.
- Drawing a frame never puts a layer on air until the renderer has built it and accepted its text
  and its frame. On an emptied renderer, a frame that's drawn has put on every layer that it was
  given, in their order.

## What's only tested
- Reading commands, passing each cue to its clock, writing a clock's value as text, and working out
  which layers are on air, in which order and at which frames.
- Noticing a crash, emptying the new renderer before the layers go back, and keeping the layers up
  to date between crashes. test/crashes.py kills the real renderer between calls, inside them and
  as it restarts, and checks the pictures that come back.
- The timing of frames and cues, including over a 45-minute half in simulated time.
- All of the C code.
