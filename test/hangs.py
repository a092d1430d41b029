#!/usr/bin/env python3
"""Hangs the real renderer, inside its library and from outside, and checks what goes on air and when."""
import concurrent.futures
import os
import re
import shutil
import signal
import subprocess
import sys
import time
import traceback

from keepers import Keeper, set_time_limit, skip_without_proc

RATE, LOOP = 25, 1000
PROJECT = os.path.join(os.path.dirname(os.path.abspath(__file__)), "..")

# The two clocks draw their own frame numbers, and a and b overlap to show their order.
TEMPLATES = "screen 40 4\n" + "".join(
    f"template {name} 0 {row} left\n" + "".join(f'step 1 "{frame} _"\n' for frame in range(LOOP))
    for row, name in enumerate(["game", "shot"])) + """
template fault 0 2 left\nstep 1 "_"
template a 0 3 left\nstep 1 "aa"
template b 1 3 left\nstep 1 "bb"
"""


def with_entry_hook(header):
    layer = "layer.data" if "Text layer" in header[0] else '""'
    return f'{header[0]} on_entry("{header[1]}", {layer});'


def build_with_faults():
    for folder in ["cg", "src"]:
        shutil.copytree(f"{PROJECT}/{folder}", f"faulty/{folder}")
    shutil.copy(f"{PROJECT}/package.stet", "faulty")
    shutil.copy(f"{PROJECT}/test/faults.h", "faulty/cg")
    with open(f"{PROJECT}/src/renderer.c") as source, open("faulty/src/renderer.c", "w") as glue:
        code = source.read().replace('#include "cg.h"', '#include "cg.h"\n#include "faults.h"')
        glue.write(re.sub(r"renderer_Renderer_(\w+)\([^{]*\{", with_entry_hook, code))
    subprocess.run(["stet", "build", "src/main.stet", "--dev", "-o", "keeper"], cwd="faulty", check=True)
    return os.path.abspath("faulty/keeper")


def tenths(frames):
    return f"{frames // RATE}.{frames * 10 // RATE % 10}"


class Match(Keeper):
    """A keeper with two running clocks. Only the FAULTY program can be given a fault."""

    def __init__(self, program=None, fault=""):
        super().__init__(f"#!{fault}\n{TEMPLATES}", program=program)

    def start(self):
        names = ["fault", "game", "shot", "a", "b"]
        self.send(*(f"layer {name} {name}" for name in names), "clock game up 0.0", "clock shot up 0.0")
        while not self.next_frame().rows:
            pass
        self.started = self.send(*(f"on {name}" for name in names), "start game", "start shot")
        while (frame := self.next_frame()).rows[3] != "abb" or frame.rows[1].startswith("0 "):
            pass
        self.last, self.shot_cue = frame, frame.number - int(frame.rows[1].split()[0])

    def expect_down(self, hung):
        """The hang is reported once it has lasted a second, and no picture stands for 1.5 s."""
        while (frame := self.next_frame()).rows:
            assert frame.arrived < hung + 0.9, f"a picture came after the hang: {frame}"
            self.last = frame
        assert hung + 0.9 < frame.arrived < self.last.arrived + 1.5, (hung, self.last, frame)

    def expect_back(self, by, stopped):
        """For a second, each picture is up to date, and the game clock has its value at its cue."""
        first = self.last = self.next_frame()
        assert first.rows and first.arrived < by, (by, first)
        game = int(first.rows[0].split()[0])
        assert abs(game / RATE - (stopped - self.started)) < 0.3, (stopped - self.started, first)
        assert abs((first.number - self.shot_cue) / RATE - (first.arrived - self.started)) < 0.3, first
        while self.last.number < first.number + RATE:
            shot = self.last.number - self.shot_cue
            assert self.last.rows == [f"{game} {tenths(game)}", f"{shot} {tenths(shot)}", "mended", "abb"], self.last
            self.last = self.next_frame()

    def expect_unbroken(self, seconds):
        renderers, until = self.renderers(), time.monotonic() + seconds
        while self.last.arrived < until:
            self.last = self.next_frame()
            assert self.last.rows and self.last.rows[3] == "abb", self.last
        assert self.renderers() == renderers

    def expect_exit(self, code):
        renderers = self.renderers()
        self.end_input()
        self.expect_exit_code(code)
        time.sleep(0.5)
        assert not any(os.path.exists(f"/proc/{process}/exe") for process in renderers), "a renderer is left"

    def await_fresh_frame(self):
        """Returns just after a picture, so that what's done next all falls within one frame."""
        while not self.frames.empty():
            self.next_frame()
        self.next_frame()

    def end_with(self, *commands):
        self.send(*commands, "text fault FINAL 99")
        self.end_input()

    def expect_last_picture(self, stack):
        self.expect_exit_code(0)
        self.reader.join()
        frames = list(self.frames.queue)
        assert [frame.rows and frame.rows[2:] for frame in frames[-2:]] == [None, ["FINAL 99", stack]], frames


def check_hang(fault):
    with Match(FAULTY) as match:
        match.start()
        hung = match.send(f"text fault !{fault}")
        time.sleep(0.15)
        match.send("off a", "on a")  # This makes every kind of call.
        time.sleep(0.4)
        stopped = match.send("stop game", "text fault mended", "off b", "on b")
        match.expect_down(hung)
        match.expect_back(hung + 3, stopped)
        match.expect_exit(0)


def check_stuck_again():
    """The text stays, so each new renderer hangs too, until it's mended or the input ends."""
    with Match(FAULTY) as match:
        match.start()
        match.expect_down(match.send("text fault !stuck set_text"))
        time.sleep(2.5)
        stopped = match.send("stop game", "text fault mended")
        match.expect_back(stopped + 3, stopped)
        match.expect_down(match.send("text fault !stuck set_text"))
        time.sleep(1.5)
        match.expect_exit(0)


def check_stuck_first_reset():
    with Match(FAULTY, "stuck reset") as match:
        assert match.next_frame().rows is None
        renderers = match.renderers()
        time.sleep(2)
        assert set(match.renderers()).isdisjoint(renderers)
        match.expect_exit(0)


def check_late_first_reset():
    with Match(FAULTY, "late reset") as match:
        assert match.next_frame().rows is None
        match.start()
        match.expect_unbroken(1.5)


def check_slow_calls():
    """These calls take too long together, but each is in time."""
    with Match(FAULTY) as match:
        match.start()
        match.send("text fault !slow set_frame")
        match.expect_unbroken(3)


def check_slow_load():
    with Match(FAULTY, "slow load") as match:
        match.start()
        hung = match.send("text fault !stuck draw")
        match.expect_down(hung)
        time.sleep(1)
        stopped = match.send("stop game", "text fault mended")
        match.expect_back(hung + 3 + 3, stopped)


def check_frozen(release):
    with Match() as match:
        match.start()
        hung = match.signal_renderer(signal.SIGSTOP)
        match.send("text fault old", "off a", "on a")
        time.sleep(0.5)
        stopped = match.send("stop game", "text fault mended", "off b", "on b")
        match.expect_down(hung)
        time.sleep(2)
        assert match.frames.empty()
        match.expect_back(match.signal_renderer(release) + 2, stopped)

        match.signal_renderer(signal.SIGSTOP)
        is_mistyped = release == signal.SIGKILL
        match.send("stpo shot" if is_mistyped else "stop shot")
        match.expect_exit(1 if is_mistyped else 0)


def check_killed_at_end():
    with Match() as match:
        match.start()
        [renderer] = match.renderers()
        match.await_fresh_frame()
        os.kill(renderer, signal.SIGKILL)
        match.end_with()
        match.expect_last_picture("abb")


def check_frozen_at_end(release):
    with Match() as match:
        match.start()
        [renderer] = match.renderers()
        match.await_fresh_frame()
        os.kill(renderer, signal.SIGSTOP)
        match.end_with()
        time.sleep(4)
        assert match.process.poll() is None, "the keeper didn't wait"
        os.kill(renderer, release)
        match.expect_last_picture("abb")


def check_stuck_at_end():
    with Match(FAULTY) as match:
        match.start()
        match.send("text fault !stuck take_off")
        while match.next_frame().rows[2] != "!stuck take_off":
            pass
        match.end_with("off b")
        match.expect_last_picture("aa")


skip_without_proc()
set_time_limit(200)
FAULTY = build_with_faults()
CALLS = ["take_off", "build", "set_text", "set_frame", "take_on", "draw"]
CHECKS = [
    (check_frozen, signal.SIGCONT), (check_frozen, signal.SIGKILL), (check_slow_load,), (check_slow_calls,),
    (check_stuck_again,), (check_stuck_first_reset,), (check_late_first_reset,),
    (check_killed_at_end,), (check_stuck_at_end,),
    (check_frozen_at_end, signal.SIGCONT), (check_frozen_at_end, signal.SIGKILL),
    *((check_hang, f"stuck {call}") for call in CALLS),
    # On the layers `fault` and `b`, a late call could do no harm that shows.
    *((check_hang, f"late {call} except fault b") for call in CALLS)]
with concurrent.futures.ThreadPoolExecutor(4) as pool:
    runs = [pool.submit(*check) for check in CHECKS]
for (check, *arguments), run in zip(CHECKS, runs):
    if run.exception():
        print(f"{check.__name__}{arguments} failed:", file=sys.stderr)
        traceback.print_exception(run.exception())
sys.exit(any(run.exception() for run in runs))
