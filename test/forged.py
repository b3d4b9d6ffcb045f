#!/usr/bin/env python3
"""Tries full-size forged fonts, at the default limits."""
import os
import subprocess
import sys
import time
from pathlib import Path

sys.dont_write_bytecode = True
from forgery import font, names, no_contours, one_point, sources


def run(*arguments):
    done = subprocess.run([os.environ["PROGRAM"], *arguments], capture_output=True, timeout=120)
    return done.returncode, done.stdout.decode(), done.stderr.decode()


def numbered(count):
    return [f"n{index}" for index in range(count)]


def text_of(letters):
    return "".join(f"letter {name}\n" for name in letters)


too_many = "outlinepack: the font has more letters than --max-letters allows\n"
empty = tuple(sources(0, []) + no_contours)

Path("font").write_bytes(font(names(numbered(65_535)), [empty] * 65_535))
assert run("unpack", "font") == (0, text_of(numbered(65_535)), "")
assert run("unpack", "font", "n65534") == (0, "letter n65534\n", "")
assert run("list", "font")[1].count("\n") == 65_535

# The packer has no limit.
Path("outlines").write_text(text_of(numbered(65_536)))
assert run("pack", "outlines", "-o", "font") == (0, "", "")

# This one stops after its first name, so a run that read on would call it damaged.
Path("huge").write_bytes(font([("letter_count", 19_000_000)] + names(["n0"])[1:], []))

for file in "font", "huge":
    for command in ["unpack", file], ["unpack", file, "n0"], ["list", file]:
        assert run(*command) == (1, "", too_many), command

assert run("unpack", "font", "--max-letters", "65536") == (0, text_of(numbered(65_536)), "")


def timed(*arguments):
    start = time.monotonic()
    answer = run(*arguments)
    return answer, time.monotonic() - start


def needy_font(count, first_contours):
    """Each letter has the first 255 as its sources. From 510 on, the records are all the same."""
    records = [tuple(sources(index, range(min(index, 255))) + no_contours) for index in range(511)]
    records[0] = tuple(sources(0, []) + first_contours)
    return font(names(numbered(count)), records + records[-1:] * (count - 511))


# The plain code lists every font, and unpacks one with a far point. Each takes up to about twice
# as long as the fast path does. The bound leaves room for a busy machine.
letters = numbered(20_000)
Path("font").write_bytes(needy_font(len(letters), no_contours))
Path("far").write_bytes(needy_font(len(letters), one_point(70_000, 0)))
answer, fast_seconds = timed("unpack", "font")
assert answer == (0, text_of(letters), "")

answer, seconds = timed("unpack", "far")
assert answer == (0, "letter n0\n70000,0\n" + text_of(letters[1:]), "")
assert seconds < 5 * fast_seconds + 5, (seconds, fast_seconds)

(code, listing, error), seconds = timed("list", "font")
assert (code, error) == (0, "")
needs = [line.partition(", needs ")[2] for line in listing.splitlines()]
assert needs == [" ".join(letters[:min(index, 255)]) for index in range(len(letters))]
assert seconds < 5 * fast_seconds + 5, (seconds, fast_seconds)
