#!/usr/bin/env python3
"""Kills the built keeper's real renderer again and again, and checks every picture that it prints."""
import os
import random
import signal
import subprocess
import time

from processes import renderer_processes

RATE, LOOP = 50, 10_000
ROWS = 1000  # A large screen takes long enough to draw that some kills land inside that call.
signal.alarm(150)  # Well within the loop of the animations. The keeper ends when its input does.

# Three layers draw their own frame numbers, and three overlap to show their order.
with open("bug.cg", "w") as file:
    file.write(f"screen 1000 {ROWS}\n")
    for row, name in enumerate(["game", "shot", "sponsor"]):
        file.write(f"template {name} 0 {row} left\n")
        file.writelines(f'step 1 "{frame} _"\n' for frame in range(LOOP))
    for column, art in enumerate(["aaaaa", "bbb", "c"]):
        file.write(f'template {art[0]} {column} 3 left\nstep 1 "{art}"\n')

keeper = subprocess.Popen(
    [os.environ["PROGRAM"], "bug.cg", "--rate", str(RATE)],
    stdin=subprocess.PIPE, stdout=subprocess.PIPE, stderr=open("log", "w"), text=True)


def send(*commands):
    keeper.stdin.write("".join(f"{command}\n" for command in commands))
    keeper.stdin.flush()


def signal_renderer(kind):
    """Returns false if there was no renderer at that moment."""
    try:
        os.kill(renderer_processes(keeper)[0], kind)
        return True
    except (IndexError, ProcessLookupError):
        return False


def read_frame():
    """Returns the next frame's number, and its rows, or None if the renderer is down."""
    header = keeper.stdout.readline()
    assert header.startswith("frame "), f"the keeper ended: {open('log').read()}"
    number = int(header.split()[1].rstrip(":"))
    if header.endswith("the renderer is down\n"):
        return number, None
    return number, [keeper.stdout.readline().rstrip("\n") for _ in range(ROWS)][:4]


def tenths(count):
    return f"{count // 10}.{count % 10}"


cued_at = {}  # The output frame at which each layer's frames began.
stopped_shot = None
sponsor_name = "Café"


def check(number, rows):
    (game, game_text), (shot, shot_text), (sponsor, sponsor_text) = [
        (int(row.split()[0]), row.split()[1]) for row in rows[:3]]
    assert number - game == cued_at.setdefault("game", number - game), (number, rows)
    assert number - sponsor == cued_at.setdefault("sponsor", number - sponsor), (number, rows)
    if stopped_shot is None:
        assert number - shot == cued_at.setdefault("shot", number - shot), (number, rows)
    else:
        assert shot == stopped_shot, (number, rows)
    assert game_text == tenths(game * 10 // RATE), (number, rows)
    assert shot_text == tenths(9000 - shot * 10 // RATE), (number, rows)
    assert sponsor_text == sponsor_name and rows[3] == "abcba", (number, rows)


def read_through_blink():
    """Returns the first frame that has a picture, after one that has none."""
    while (frame := read_frame())[1] is not None:
        check(*frame)
    while (frame := read_frame())[1] is None:
        pass
    return frame


send(*(f"layer {name} {name}" for name in ["c", "b", "a", "game", "shot", "sponsor"]),
     "clock game up 0.0", "clock shot down 900.0", "text sponsor Café", "start game", "start shot",
     "on a", "on game", "on b", "on shot", "on c", "on sponsor")
while not read_frame()[1][2]:
    pass

# The renderer has to come back with the templates that the match began with.
with open("bug.cg", "w") as file:
    file.write("half saved")

# Most of these kills land between two calls. They go on until one has landed inside a call.
kills = 0
while kills < 20 or "the library's process ended" not in open("log").read():
    time.sleep(random.uniform(0, 2 / RATE))
    assert signal_renderer(signal.SIGKILL)
    kills += 1
    check(*read_through_blink())

# These land while it's starting, and while it's loading the templates.
kills = 0
while kills < 40:
    kills += signal_renderer(signal.SIGKILL)
    time.sleep(random.uniform(0, 0.02))
send("text sponsor Bistró")
while (frame := read_frame())[1] is None or not frame[1][2].endswith("Bistró"):
    if frame[1] is not None:
        check(*frame)
sponsor_name = "Bistró"

# A stop cue isn't held up by a renderer that freezes before it dies.
assert signal_renderer(signal.SIGSTOP)
time.sleep(0.2)
send("stop shot")
time.sleep(2)
assert signal_renderer(signal.SIGKILL)
while read_frame()[1] is not None:
    pass
while (frame := read_frame())[1] is None:
    pass
number, rows = frame
stopped_shot = int(rows[1].split()[0])
assert cued_at["shot"] + stopped_shot < number - RATE // 2, frame
check(*frame)

assert signal_renderer(signal.SIGKILL)
check(*read_through_blink())

keeper.communicate()
assert keeper.returncode == 0, keeper.returncode
