#!/usr/bin/env python3
"""Shows how a run ends when a small file unpacks to a huge font."""
import os
import subprocess
from pathlib import Path

samples = Path(__file__).resolve().parent.parent / "samples"
refusal = b"outlinepack: the font is too large to unpack without a higher --max-size\n"


def run(*arguments):
    done = subprocess.run([os.environ["PROGRAM"], *arguments], capture_output=True, timeout=60)
    return done.returncode, done.stdout, done.stderr


# src/size_limit.tests makes these. Each has a letter of over a million million points.
for font in samples / "swelling.cop", samples / "swelling_far.cop":
    Path("out").write_text("kept")
    assert run("unpack", font, "-o", "out") == (1, b"", refusal)
    assert Path("out").read_text() == "kept"
    assert run("unpack", font, "a.12") == (1, b"", refusal)

# A font that the packer really wrote comes back, however well it packed.
sizes = [3, 400, 60_000, 8_100_000]
letters = [f"letter {size}\n" + "0,0 " * (size - 1) + "0,0\n" for size in sizes]
Path("outlines").write_text("".join(letters))
assert run("pack", "outlines", "-o", "font") == (0, b"", b"")
assert Path("font").stat().st_size < 1000
assert run("unpack", "font", "8100000") == (0, letters[-1].encode(), b"")
assert run("unpack", "font", "8100000", "--max-size", "1000000") == (1, b"", refusal)
