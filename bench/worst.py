"""Measures the costliest forged fonts known, at the default limits: python3 bench/worst.py PROGRAM

It takes about twenty minutes and 5 GB. README.md gives the results.
"""
import os
import sys
import tempfile
import time
from multiprocessing import Process
from pathlib import Path

sys.dont_write_bytecode = True
sys.path.append(str(Path(__file__).resolve().parent.parent / "test"))
from forgery import font, names, no_contours, sources, start

max_letters, max_size = 65_535, 20_000_000


def needy_records(count):
    """Empty letters that have the first 255 as their sources."""
    records = [tuple(sources(index, range(min(index, 255))) + no_contours) for index in range(511)]
    return records + records[-1:] * (count - 511)


def dots(index, needed, last_x):
    """A letter with as many contours as it may have points."""
    link = [("source_slot", 0), ("point_count", 0)]
    contours = (link + start(0, 0)) * (max_size - 1) + link + start(last_x, 0)
    return tuple(sources(index, needed) + [("contour_count", max_size)] + contours)


def forge(folder):
    # The fast path only gives up at b's last point, and a letter only counts once it's unpacked.
    a = max_letters - 3
    records = needy_records(a) + [dots(a, [], 0), dots(a + 1, [], 70_000), dots(a + 2, [a + 1], 0)]
    short = [f"n{index}" for index in range(a)]
    (folder / "dots").write_bytes(font(names(short + ["a", "b", "c"]), records))

    # Nearly all the bytes of names are in every line of the listing.
    long = ["n" * 76_900 + str(index) for index in range(255)]
    (folder / "names").write_bytes(font(names(long + short[255:]), needy_records(a)))


def measure(command, file, *letters):
    program, actions = sys.argv[1], [(os.POSIX_SPAWN_OPEN, 1, os.devnull, os.O_WRONLY, 0)]
    began = time.perf_counter()
    child = os.posix_spawn(program, [program, command, file, *letters], {}, file_actions=actions)
    _, status, usage = os.wait4(child, 0)
    print(command, file.name, *letters, f"({file.stat().st_size // 1000} KB):",
          f"{time.perf_counter() - began:.1f} s, {usage.ru_maxrss * 1024 // 10**6} MB,",
          f"exit code {os.waitstatus_to_exitcode(status)}", flush=True)


if __name__ == "__main__":
    with tempfile.TemporaryDirectory() as name:
        folder = Path(name)

        # A process of its own keeps the forging's memory out of the measurements.
        forger = Process(target=forge, args=[folder])
        forger.start()
        forger.join()
        measure("unpack", folder / "dots")
        measure("unpack", folder / "dots", "c")
        measure("unpack", folder / "dots", "a", "c")
        measure("list", folder / "dots")
        measure("list", folder / "names")
