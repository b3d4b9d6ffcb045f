#!/usr/bin/env python3
"""Tries full-size forged fonts, at the default limits."""
import os
import subprocess
import sys
from pathlib import Path

sys.dont_write_bytecode = True
from forgery import font, names, no_contours, sources


def run(*arguments):
    done = subprocess.run([os.environ["PROGRAM"], *arguments], capture_output=True, timeout=120)
    return done.returncode, done.stdout.decode(), done.stderr.decode()


def numbered(count):
    return [f"n{index}" for index in range(count)]


def text_of(letters):
    return "".join(f"letter {name}\n" for name in letters)


too_many = "outlinepack: the font has more letters than --max-letters allows\n"
empty = tuple(sources(0, []) + no_contours)

Path("font").write_bytes(font(names(numbered(65_535)), [empty] * 65_535))
assert run("unpack", "font") == (0, text_of(numbered(65_535)), "")
assert run("unpack", "font", "n65534") == (0, "letter n65534\n", "")
assert run("list", "font")[1].count("\n") == 65_535

# The packer has no limit.
Path("outlines").write_text(text_of(numbered(65_536)))
assert run("pack", "outlines", "-o", "font") == (0, "", "")

# This one stops after its first name, so a run that read on would call it damaged.
Path("huge").write_bytes(font([("letter_count", 19_000_000)] + names(["n0"])[1:], []))

for file in "font", "huge":
    for command in ["unpack", file], ["unpack", file, "n0"], ["list", file]:
        assert run(*command) == (1, "", too_many), command

assert run("unpack", "font", "--max-letters", "65536") == (0, text_of(numbered(65_536)), "")
