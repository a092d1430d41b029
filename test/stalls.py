#!/usr/bin/env python3
"""Checks that a reader who stalls the built keeper's messages holds up no cue, and loses no message."""
import os
import pty
import signal
import subprocess
import sys
import termios
import time

RATE = 25
signal.signal(signal.SIGALRM, lambda *_: sys.exit("the keeper is stuck"))
signal.alarm(40)

with open("bug.cg", "w") as file:
    file.write('screen 20 1\ntemplate game 0 0 left\nstep 1 "_"\ntemplate call 10 0 left\nstep 1 "_"\n')


def send(keeper, *commands):
    keeper.stdin.write("".join(f"{command}\n" for command in commands))
    keeper.stdin.flush()


def start_match(stdout, stderr):
    keeper = subprocess.Popen(
        [os.environ["PROGRAM"], "bug.cg"], stdin=subprocess.PIPE, stdout=stdout, stderr=stderr, text=True)
    send(keeper, "layer game game", "clock game up 0.0", "on game", "start game", "layer call call", "on call")
    return keeper


def read_until(call, output):
    """Returns the number of the first frame that shows this call, and the clock's value on it."""
    for line in output:
        words = line.split()
        assert words[-1:] != ["down"], "a renderer that waited on the keeper's output was taken as hung"
        if words[:1] == ["frame"]:
            number = int(words[1])
        elif words[1:] == [call]:
            return number, float(words[0])
    sys.exit("the keeper ended")


def check_paused_terminal():
    """The terminal is paused, as by Ctrl-S, and a mistyped line comes just before the stop cue."""
    screen, terminal = pty.openpty()
    output = open(screen)
    keeper = start_match(terminal, terminal)
    send(keeper, "text call play")
    first_frame, first_value = read_until("play", output)

    termios.tcflow(terminal, termios.TCOOFF)
    send(keeper, "stpo game", "stop game", "text call foul")
    time.sleep(4)
    termios.tcflow(terminal, termios.TCOON)
    send(keeper, "text call over")
    frame, value = read_until("over", output)
    assert frame - first_frame > 3 * RATE, (first_frame, frame)
    assert value - first_value < 2, f"the clock ran on from {first_value} to {value} after its stop cue"

    keeper.stdin.close()
    assert keeper.wait() == 1


def check_unread_log():
    """Nobody reads standard error until the match is over, and it gets more than a pipe can hold."""
    keeper = start_match(subprocess.PIPE, subprocess.PIPE)
    send(keeper, *["on x"] * 5000, "text call play")
    read_until("play", keeper.stdout)

    _, log = keeper.communicate()
    assert keeper.returncode == 1
    assert log.splitlines() == [
        f"keeper: line {number}: there's no layer with that name" for number in range(7, 5007)]


check_paused_terminal()
check_unread_log()
