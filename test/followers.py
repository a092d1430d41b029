#!/usr/bin/env python3
"""Ties many clocks to one in the built keeper, and runs that out while the real renderer is frozen."""
import signal
import time

from keepers import Keeper, set_time_limit, skip_without_proc

FOLLOWERS = 100_000

# The shot clock draws its own frame number.
TEMPLATES = "screen 40 1\n" + "".join(
    f'template {name} {10 * column} 0 left\nstep 1 "[_]"\n'
    for column, name in enumerate(["game", "penalty", "call"], 1)
) + "template shot 0 0 left\n" + "".join(f'step 1 "{frame} _"\n' for frame in range(1000))


class Match(Keeper):
    """Its row has the shot clock's frame and time, the game clock, a penalty clock and the call."""

    def __init__(self):
        super().__init__(TEMPLATES)

    def expect_row(self, *words):
        """Waits for the call, which is the last word, and checks the first picture that shows it."""
        while not ((frame := self.next_frame()).rows and words[-1] in frame.rows[0]):
            pass
        assert frame.rows[0].split() == list(words), frame

    def kill_renderer(self):
        self.signal_renderer(signal.SIGKILL)
        while self.next_frame().rows:
            pass


def check_many_followers_are_tied(match):
    match.send("layer game game", "clock game down 0:02")
    for name in (f"p{number}" for number in range(FOLLOWERS)):
        match.send(f"layer {name} penalty", f"clock {name} down 24", f"follow {name} game hide", f"start {name}",
                   f"tenths {name} 60", f"reset {name} 2:00", "stop game", "clock game down 0:02")
    match.send("layer shot shot", "clock shot down 24", "follow shot game", "start shot", "layer call call",
               "on game", "on shot", "on p0", "on call", "text call ready")
    match.expect_row("0", "24", "[0:02]", "[", "]", "[ready]")


def check_leader_runs_out_while_frozen(match):
    match.signal_renderer(signal.SIGSTOP)
    match.send("start game")
    time.sleep(3)
    match.kill_renderer()
    match.expect_row("50", "22", "[0:00]", "[", "]", "[ready]")


def check_next_period_shows_hidden_follower(match):
    match.send("stop game", "clock game down 12:00", "text call break")
    match.expect_row("50", "22", "[12:00]", "[1:58]", "[break]")


def check_tenths_outlast_a_crash(match):
    """The shot clock is held at 22 seconds, and a new renderer gets its tenths."""
    match.send("tenths shot 30", "text call tenths")
    match.expect_row("50", "22.0", "[12:00]", "[1:58]", "[tenths]")
    match.kill_renderer()
    match.expect_row("50", "22.0", "[12:00]", "[1:58]", "[tenths]")


def check_whole_match():
    """Each check goes on from where the one before left the match."""
    with Match() as match:
        check_many_followers_are_tied(match)
        check_leader_runs_out_while_frozen(match)
        check_next_period_shows_hidden_follower(match)
        check_tenths_outlast_a_crash(match)
        match.end_input()
        match.expect_exit_code(0)


skip_without_proc()
set_time_limit(60, "the keeper is stuck, or slow with many followers")
check_whole_match()
