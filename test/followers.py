#!/usr/bin/env python3
"""Ties many clocks to one in the built keeper, and runs that out while the real renderer is frozen."""
import os
import signal
import subprocess
import sys
import time

from processes import renderer_processes

FOLLOWERS = 100_000
signal.signal(signal.SIGALRM, lambda *_: sys.exit("the keeper is stuck, or slow with many followers"))
signal.alarm(60)

# The shot clock draws its own frame number.
with open("bug.cg", "w") as file:
    file.write("screen 40 1\n")
    for column, name in enumerate(["game", "penalty", "call"], 1):
        file.write(f'template {name} {10 * column} 0 left\nstep 1 "[_]"\n')
    file.write("template shot 0 0 left\n")
    file.writelines(f'step 1 "{frame} _"\n' for frame in range(1000))

keeper = subprocess.Popen(
    [os.environ["PROGRAM"], "bug.cg"], stdin=subprocess.PIPE, stdout=subprocess.PIPE, text=True)


def send(*commands):
    keeper.stdin.write("".join(f"{command}\n" for command in commands))
    keeper.stdin.flush()


def read_until(text):
    for line in keeper.stdout:
        if text in line:
            return line.split()
    sys.exit("the keeper ended")


send("layer game game", "clock game down 0:02")
for name in (f"p{number}" for number in range(FOLLOWERS)):
    send(f"layer {name} penalty", f"clock {name} down 24", f"follow {name} game hide", f"start {name}",
         f"tenths {name} 60", f"reset {name} 2:00", "stop game", "clock game down 0:02")
send("layer shot shot", "clock shot down 24", "follow shot game", "start shot", "layer call call",
     "on game", "on shot", "on p0", "on call", "text call ready")
assert (row := read_until("ready")) == ["0", "24", "[0:02]", "[", "]", "[ready]"], row

[renderer] = renderer_processes(keeper)
os.kill(renderer, signal.SIGSTOP)
send("start game")
time.sleep(3)
os.kill(renderer, signal.SIGKILL)
read_until("the renderer is down")
assert (row := read_until("ready")) == ["50", "22", "[0:00]", "[", "]", "[ready]"], row

send("stop game", "clock game down 12:00", "text call break")
assert (row := read_until("break")) == ["50", "22", "[12:00]", "[1:58]", "[break]"], row

# The shot clock is held at 22 seconds, and a new renderer gets its tenths.
send("tenths shot 30", "text call tenths")
assert (row := read_until("tenths")) == ["50", "22.0", "[12:00]", "[1:58]", "[tenths]"], row
[renderer] = renderer_processes(keeper)
os.kill(renderer, signal.SIGKILL)
read_until("the renderer is down")
assert (row := read_until("tenths")) == ["50", "22.0", "[12:00]", "[1:58]", "[tenths]"], row

keeper.communicate()
assert keeper.returncode == 0, keeper.returncode
