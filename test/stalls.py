#!/usr/bin/env python3
"""Checks that a reader who stalls the built keeper's messages holds up no cue, and loses no message."""
import pty
import subprocess
import termios
import time

from keepers import Keeper, set_time_limit

RATE = 25
TEMPLATES = 'screen 20 1\ntemplate game 0 0 left\nstep 1 "_"\ntemplate call 10 0 left\nstep 1 "_"\n'


class Match(Keeper):
    """A keeper with a running clock, and a text for the referee's call."""

    def __init__(self, **streams):
        super().__init__(TEMPLATES, **streams)
        self.send("layer game game", "clock game up 0.0", "on game", "start game", "layer call call", "on call")

    def read_until(self, call):
        """Returns the number of the first frame that shows this call, and the clock's value on it."""
        while True:
            frame = self.next_frame()
            assert frame.rows, "a renderer that waited on the keeper's output was taken as hung"
            words = frame.rows[0].split()
            if words[1:] == [call]:
                return frame.number, float(words[0])


def check_paused_terminal():
    """The terminal is paused, as by Ctrl-S, and a mistyped line comes just before the stop cue."""
    screen, terminal = pty.openpty()
    pictures = (line for line in open(screen) if not line.startswith("keeper: "))
    with Match(stdout=terminal, stderr=terminal, output=pictures) as match:
        match.send("text call play")
        first_frame, first_value = match.read_until("play")

        termios.tcflow(terminal, termios.TCOOFF)
        match.send("stpo game", "stop game", "text call foul")
        time.sleep(4)
        termios.tcflow(terminal, termios.TCOON)
        match.send("text call over")
        frame, value = match.read_until("over")
        assert frame - first_frame > 3 * RATE, (first_frame, frame)
        assert value - first_value < 2, f"the clock ran on from {first_value} to {value} after its stop cue"

        match.end_input()
        match.expect_exit_code(1)


def check_unread_log():
    """Nobody reads standard error until the match is over, and it gets more than a pipe can hold."""
    with Match(stderr=subprocess.PIPE) as match:
        match.send(*["on x"] * 5000, "text call play")
        match.read_until("play")

        match.end_input()
        log = match.process.stderr.read()
        match.expect_exit_code(1)
        assert log.splitlines() == [
            f"keeper: line {number}: there's no layer with that name" for number in range(7, 5007)]


set_time_limit(40)
check_paused_terminal()
check_unread_log()
