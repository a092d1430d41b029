"""Finds a keeper's renderer. A script that imports this is skipped where that can't be done."""
import glob
import os
import sys

if not os.path.isdir("/proc/self"):
    with open(os.environ["SKIP_FILE"], "w") as reason:
        reason.write("finding the renderer's process needs /proc")
    sys.exit(0)


def renderer_processes(keeper):
    parents, renderers = {}, []
    for folder in glob.glob("/proc/[0-9]*"):
        try:
            with open(f"{folder}/stat") as stat, open(f"{folder}/cmdline", "rb") as command:
                process = int(os.path.basename(folder))
                parents[process] = int(stat.read().rsplit(")", 1)[1].split()[1])
                if b"src.renderer" in command.read():
                    renderers.append(process)
        except OSError:
            pass  # It has just ended.

    def is_ours(process):
        return process == keeper.pid or (process in parents and is_ours(parents[process]))

    return list(filter(is_ours, renderers))
