#!/usr/bin/env python3
"""Hangs the real renderer, inside its library and from outside, and checks what goes on air and when."""
import collections
import concurrent.futures
import contextlib
import os
import queue
import shutil
import signal
import subprocess
import sys
import tempfile
import threading
import time
import traceback

from processes import renderer_processes

RATE, LOOP = 25, 1000
PROJECT = os.path.join(os.path.dirname(os.path.abspath(__file__)), "..")

# The two clocks draw their own frame numbers, and a and b overlap to show their order.
TEMPLATES = "screen 40 4\n" + "".join(
    f"template {name} 0 {row} left\n" + "".join(f'step 1 "{frame} _"\n' for frame in range(LOOP))
    for row, name in enumerate(["game", "shot"])) + """
template fault 0 2 left\nstep 1 "_"
template a 0 3 left\nstep 1 "aa"
template b 1 3 left\nstep 1 "bb"
"""

Frame = collections.namedtuple("Frame", "arrived number rows")  # It has no rows if the renderer is down.


def build_with_faults():
    for folder in ["cg", "src"]:
        shutil.copytree(f"{PROJECT}/{folder}", f"faulty/{folder}")
    shutil.copy(f"{PROJECT}/package.stet", "faulty")
    shutil.copy(f"{PROJECT}/test/faults.h", "faulty/cg")
    with open(f"{PROJECT}/src/renderer.c") as source, open("faulty/src/renderer.c", "w") as glue:
        glue.write(source.read().replace('#include "cg.h"', '#include "cg.h"\n#include "faults.h"'))
    subprocess.run(["stet", "build", "src/main.stet", "--dev", "-o", "keeper"], cwd="faulty", check=True)
    return os.path.abspath("faulty/keeper")


def tenths(frames):
    return f"{frames // RATE}.{frames * 10 // RATE % 10}"


class Match:
    """A keeper with two running clocks, whose frames are read as they come."""

    def __init__(self, program):
        with tempfile.NamedTemporaryFile("w", dir=".", delete=False) as file:
            file.write(TEMPLATES)
        self.keeper = subprocess.Popen(
            [program, file.name], stdin=subprocess.PIPE, stdout=subprocess.PIPE, text=True)
        self.frames = queue.Queue()
        threading.Thread(target=self.read_frames, daemon=True).start()

    def __enter__(self):
        return self

    def __exit__(self, *_):
        with contextlib.suppress(ProcessLookupError):
            for process in renderer_processes(self.keeper):
                os.kill(process, signal.SIGKILL)
        self.keeper.kill()

    def read_frames(self):
        for header in self.keeper.stdout:
            is_down = header.endswith(": the renderer is down\n")
            rows = None if is_down else [self.keeper.stdout.readline().rstrip("\n") for _ in range(4)]
            self.frames.put(Frame(time.monotonic(), int(header.split()[1].rstrip(":")), rows))

    def next_frame(self):
        try:
            return self.frames.get(timeout=20)
        except queue.Empty:
            raise AssertionError("nothing was printed") from None

    def send(self, *commands):
        self.keeper.stdin.write("".join(f"{command}\n" for command in commands))
        self.keeper.stdin.flush()
        return time.monotonic()

    def signal_renderer(self, kind):
        [process] = renderer_processes(self.keeper)
        os.kill(process, kind)
        return time.monotonic()

    def start(self):
        names = ["fault", "game", "shot", "a", "b"]
        self.send(*(f"layer {name} {name}" for name in names), "clock game up 0.0", "clock shot up 0.0")
        self.next_frame()
        self.started = self.send(*(f"on {name}" for name in names), "start game", "start shot")
        while (frame := self.next_frame()).rows[3] != "abb" or frame.rows[1].startswith("0 "):
            pass
        self.last, self.shot_cue = frame, frame.number - int(frame.rows[1].split()[0])

    def expect_down(self, hung):
        """The hang is reported once it has lasted a second, and no picture stands for 1.5 s."""
        while (frame := self.next_frame()).rows:
            self.last = frame
        assert hung + 0.9 < frame.arrived < self.last.arrived + 1.5, (hung, self.last, frame)

    def expect_back(self, by, stopped):
        """For a second, each picture is up to date, and the game clock has its value at its cue."""
        first = self.last = self.next_frame()
        assert first.rows and first.arrived < by, (by, first)
        game = int(first.rows[0].split()[0])
        assert abs(game / RATE - (stopped - self.started)) < 0.3, (stopped - self.started, first)
        assert abs((first.number - self.shot_cue) / RATE - (first.arrived - self.started)) < 0.3, first
        while self.last.number < first.number + RATE:
            shot = self.last.number - self.shot_cue
            assert self.last.rows == [f"{game} {tenths(game)}", f"{shot} {tenths(shot)}", "mended", "abb"], self.last
            self.last = self.next_frame()

    def expect_exit(self, code):
        renderers = renderer_processes(self.keeper)
        self.keeper.stdin.close()
        assert self.keeper.wait(15) == code, self.keeper.returncode
        time.sleep(0.5)
        assert not any(os.path.exists(f"/proc/{process}/exe") for process in renderers), "a renderer is left"


def check_stuck():
    with Match(FAULTY) as match:
        match.start()
        hung = match.send("text fault !stuck set_text")
        time.sleep(0.5)
        stopped = match.send("stop game", "text fault mended")
        match.expect_down(hung)
        match.expect_back(hung + 3, stopped)

        # This time the text stays, so each new renderer hangs too, and then the input ends.
        match.expect_down(match.send("text fault !stuck set_text"))
        time.sleep(1.5)
        match.expect_exit(0)


def check_frozen(release):
    with Match(os.environ["PROGRAM"]) as match:
        match.start()
        hung = match.signal_renderer(signal.SIGSTOP)
        match.send("text fault old", "off a", "on a")
        time.sleep(0.5)
        stopped = match.send("stop game", "text fault mended", "off b", "on b")
        match.expect_down(hung)
        time.sleep(2)
        assert match.frames.empty()
        match.expect_back(match.signal_renderer(release) + 2, stopped)

        match.signal_renderer(signal.SIGSTOP)
        is_mistyped = release == signal.SIGKILL
        match.send("stpo shot" if is_mistyped else "stop shot")
        match.expect_exit(1 if is_mistyped else 0)


FAULTY = build_with_faults()
CHECKS = [(check_frozen, signal.SIGCONT), (check_frozen, signal.SIGKILL), (check_stuck,)]
with concurrent.futures.ThreadPoolExecutor(4) as pool:
    runs = [pool.submit(*check) for check in CHECKS]
for (check, *arguments), run in zip(CHECKS, runs):
    if run.exception():
        print(f"{check.__name__}{arguments} failed:", file=sys.stderr)
        traceback.print_exception(run.exception())
sys.exit(any(run.exception() for run in runs))
