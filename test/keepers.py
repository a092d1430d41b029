"""What the scripts share: starting a built keeper, sending it commands and reading its frames."""
import collections
import contextlib
import glob
import os
import queue
import signal
import subprocess
import sys
import tempfile
import threading
import time

Frame = collections.namedtuple("Frame", "arrived number rows")  # It has no rows if the renderer is down.


def skip_without_proc():
    if not os.path.isdir("/proc/self"):
        with open(os.environ["SKIP_FILE"], "w") as reason:
            reason.write("finding the renderer's process needs /proc")
        sys.exit(0)


def set_time_limit(seconds, message="the keeper is stuck"):
    """Each keeper ends when its input does, so ending the script ends them too."""
    def give_up(*_):
        print(message, file=sys.stderr, flush=True)
        os._exit(1)

    signal.signal(signal.SIGALRM, give_up)
    signal.alarm(seconds)


class Keeper:
    """A running keeper, whose frames are read as they come. Leaving its `with` block ends it."""

    def __init__(self, templates, rate=None, program=None, stdout=subprocess.PIPE, stderr=None, output=None):
        """If `stdout` isn't a pipe, `output` has to give the lines that the keeper prints there."""
        with tempfile.NamedTemporaryFile("w", dir=".", suffix=".cg", delete=False) as file:
            file.write(templates)
        self.template_file = file.name
        command = [program or os.environ["PROGRAM"], file.name, *(["--rate", str(rate)] if rate else [])]
        self.process = subprocess.Popen(command, stdin=subprocess.PIPE, stdout=stdout, stderr=stderr, text=True)

        [_, _, row_count] = next(line for line in templates.splitlines() if line.startswith("screen ")).split()
        self.frames = queue.Queue()
        self.reader = threading.Thread(
            target=self.read_frames, args=(output or self.process.stdout, int(row_count)), daemon=True)
        self.reader.start()

    def __enter__(self):
        return self

    def __exit__(self, *_):
        with contextlib.suppress(ProcessLookupError):
            for renderer in self.renderers():
                os.kill(renderer, signal.SIGKILL)
        self.process.kill()

    def read_frames(self, lines, row_count):
        for header in lines:
            assert header.startswith("frame "), header
            is_down = header.endswith(": the renderer is down\n")
            rows = None if is_down else [next(lines).rstrip("\n") for _ in range(row_count)]
            self.frames.put(Frame(time.monotonic(), int(header.split()[1].rstrip(":")), rows))

    def next_frame(self):
        try:
            return self.frames.get(timeout=10)
        except queue.Empty:
            raise AssertionError(f"nothing was printed, and the exit code is {self.process.poll()}") from None

    def send(self, *commands):
        """Returns the time at which they were sent."""
        self.process.stdin.write("".join(f"{command}\n" for command in commands))
        self.process.stdin.flush()
        return time.monotonic()

    def end_input(self):
        self.process.stdin.close()

    def expect_exit_code(self, code):
        assert self.process.wait(15) == code, self.process.returncode

    def renderers(self):
        """Returns the ids of this keeper's renderer processes. There's one, except during a restart."""
        parents, renderers = {}, []
        for folder in glob.glob("/proc/[0-9]*"):
            try:
                with open(f"{folder}/stat") as stat, open(f"{folder}/cmdline", "rb") as command:
                    process = int(os.path.basename(folder))
                    parents[process] = int(stat.read().rsplit(")", 1)[1].split()[1])
                    if b"src.renderer" in command.read():
                        renderers.append(process)
            except OSError:
                pass  # It has just ended.

        def is_ours(process):
            return process == self.process.pid or (process in parents and is_ours(parents[process]))

        return list(filter(is_ours, renderers))

    def signal_renderer(self, kind):
        """Returns the time at which it was signaled."""
        [renderer] = self.renderers()
        os.kill(renderer, kind)
        return time.monotonic()
