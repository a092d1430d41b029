#!/usr/bin/env python3
"""Kills the built keeper's real renderer again and again, and checks every picture that it prints."""
import os
import pathlib
import random
import signal
import time

from keepers import Keeper, set_time_limit, skip_without_proc

RATE, LOOP = 50, 10_000
LOG = pathlib.Path("log")

# A large screen takes long enough to draw that some kills land inside that call. Three layers draw
# their own frame numbers, and three overlap to show their order.
TEMPLATES = "screen 1000 1000\n" + "".join(
    f"template {name} 0 {row} left\n" + "".join(f'step 1 "{frame} _"\n' for frame in range(LOOP))
    for row, name in enumerate(["game", "shot", "sponsor"])
) + "".join(f'template {art[0]} {column} 3 left\nstep 1 "{art}"\n' for column, art in enumerate(["aaaaa", "bbb", "c"]))


def tenths(count):
    return f"{count // 10}.{count % 10}"


class Match(Keeper):
    """A keeper with two running clocks and a sponsor, along with what its pictures should show."""

    def __init__(self):
        super().__init__(TEMPLATES, rate=RATE, stderr=LOG.open("w"))
        self.cued_at = {}  # The output frame at which each layer's frames began.
        self.stopped_shot = None  # The shot clock's frame, once it's stopped.
        self.sponsor_name = "Café"

    def start(self):
        self.send(*(f"layer {name} {name}" for name in ["c", "b", "a", "game", "shot", "sponsor"]),
                  "clock game up 0.0", "clock shot down 900.0", "text sponsor Café", "start game", "start shot",
                  "on a", "on game", "on b", "on shot", "on c", "on sponsor")
        while not self.next_frame().rows[2]:
            pass

    def try_to_kill_renderer(self):
        """Returns false if there was no renderer at that moment."""
        try:
            os.kill(self.renderers()[0], signal.SIGKILL)
            return True
        except (IndexError, ProcessLookupError):
            return False

    def expect_right(self, frame):
        number, rows = frame.number, frame.rows[:4]
        (game, game_text), (shot, shot_text), (sponsor, sponsor_text) = [
            (int(row.split()[0]), row.split()[1]) for row in rows[:3]]
        assert number - game == self.cued_at.setdefault("game", number - game), (number, rows)
        assert number - sponsor == self.cued_at.setdefault("sponsor", number - sponsor), (number, rows)
        if self.stopped_shot is None:
            assert number - shot == self.cued_at.setdefault("shot", number - shot), (number, rows)
        else:
            assert shot == self.stopped_shot, (number, rows)
        assert game_text == tenths(game * 10 // RATE), (number, rows)
        assert shot_text == tenths(9000 - shot * 10 // RATE), (number, rows)
        assert sponsor_text == self.sponsor_name and rows[3] == "abcba", (number, rows)

    def next_picture(self):
        while not (frame := self.next_frame()).rows:
            pass
        return frame

    def expect_blink_after_kill(self):
        """Every picture is right, up to the first after the renderer was down."""
        assert self.try_to_kill_renderer()
        while (frame := self.next_frame()).rows:
            self.expect_right(frame)
        self.expect_right(self.next_picture())


def check_kills_in_and_between_calls(match):
    """Most of these kills land between two calls. They go on until one has landed inside a call."""
    kills = 0
    while kills < 20 or "the library's process ended" not in LOG.read_text():
        time.sleep(random.uniform(0, 2 / RATE))
        match.expect_blink_after_kill()
        kills += 1


def check_kills_during_restarts(match):
    """These land while it's starting, and while it's loading the templates."""
    kills = 0
    while kills < 40:
        kills += match.try_to_kill_renderer()
        time.sleep(random.uniform(0, 0.02))
    match.send("text sponsor Bistró")
    while not (frame := match.next_picture()).rows[2].endswith("Bistró"):
        match.expect_right(frame)
    match.sponsor_name = "Bistró"


def check_stop_cue_while_frozen(match):
    """A stop cue isn't held up by a renderer that freezes before it dies, and it outlasts a crash."""
    match.signal_renderer(signal.SIGSTOP)
    time.sleep(0.2)
    match.send("stop shot")
    time.sleep(2)
    match.signal_renderer(signal.SIGKILL)
    while match.next_frame().rows:
        pass
    frame = match.next_picture()
    match.stopped_shot = int(frame.rows[1].split()[0])
    assert match.cued_at["shot"] + match.stopped_shot < frame.number - RATE // 2, (frame.number, frame.rows[:4])
    match.expect_right(frame)
    match.expect_blink_after_kill()


def check_whole_match():
    """Each check goes on from where the one before left the match."""
    with Match() as match:
        match.start()

        # The renderer has to come back with the templates that the match began with.
        pathlib.Path(match.template_file).write_text("half saved")
        check_kills_in_and_between_calls(match)
        check_kills_during_restarts(match)
        check_stop_cue_while_frozen(match)
        match.end_input()
        match.expect_exit_code(0)


skip_without_proc()
set_time_limit(150)  # Well within the loop of the animations.
check_whole_match()
