#!/usr/bin/env python3
"""Compares `draw` with a slow model of its rules, on small odd fonts and on a full-size one."""
import math
import os
import random
import re
import subprocess
from collections import namedtuple
from pathlib import Path

Letter = namedtuple("Letter", "name width chars contours")  # A point is (x, y, on_curve).


class Refused(Exception):
    pass


def run(*arguments):
    done = subprocess.run([os.environ["PROGRAM"], *arguments], capture_output=True, timeout=60)
    return done.returncode, done.stdout.decode()


def pack(letters, is_quadratic):
    lines = ["quadratic"] * is_quadratic
    for name, width, chars, contours in letters:
        lines += [f"letter {name}"] + [f"width {width}"] * (width is not None)
        lines += ["chars" + "".join(f" U+{ord(char):04X}" for char in chars)] * bool(chars)
        lines += [" ".join(f"{x},{y}" if on else f"({x},{y})" for x, y, on in points)
                  for points in contours]
    text = "".join(line + "\n" for line in lines)
    Path("outlines").write_text(text)
    assert run("pack", "outlines", "-o", "font") == (0, "")
    assert run("unpack", "font") == (0, text)


def chosen(by_name, by_chars, line):
    found = []
    for plain, name, unclosed in re.findall(r"((?:\{\{|[^{])+)|\{([^}]*)\}|(\{)", line):
        if not plain:
            if unclosed or name not in by_name:
                raise Refused
            found.append(by_name[name])
        plain = plain.replace("{{", "{")
        while plain:
            matches = [plain[:size] for size in range(1, 9) if plain[:size] in by_chars]
            if not matches:
                raise Refused
            found.append(by_chars[matches[-1]])
            plain = plain[len(matches[-1]):]
    return found


def contour_path(points, is_quadratic):
    def spelled(doubled):
        return ",".join("-" * (n < 0) + str(abs(n) // 2) + ".5" * (n % 2) for n in doubled)

    start = next((at for at, point in enumerate(points) if point[2]), 0)
    points, ring = points[start:] + points[:start], []
    for (last_x, last_y, last_on), (x, y, on) in zip(points[-1:] + points, points):
        if is_quadratic and not (last_on or on):
            ring.append(((last_x + x, last_y + y), True))
        ring.append(((2 * x, 2 * y), on))
    if not ring[0][1]:
        raise Refused
    segments, pending = [], []
    for doubled, on in ring[1:] + ring[:1]:
        pending.append(spelled(doubled))
        if len(pending) > 3:
            raise Refused
        if on:
            segments.append("LQC"[len(pending) - 1] + " ".join(pending))
            pending = []
    if segments[-1][0] == "L":
        segments.pop()
    return f"M{spelled(ring[0][0])}{''.join(segments)}Z"


def picture(letters, is_quadratic, lines, align, line_height, thicken):
    by_name = {letter.name: index for index, letter in enumerate(letters)}
    by_chars = {letter.chars: index for index, letter in enumerate(letters) if letter.chars}
    paths, uses, spots = {}, [], []
    radius = math.ceil(thicken / 2)
    for number, line in enumerate(lines):
        indexes = chosen(by_name, by_chars, line)
        if any(letters[index].width is None for index in indexes):
            raise Refused
        width = sum(letters[index].width for index in indexes)
        x, y = dict(left=0, center=-(width // 2), right=-width)[align], -number * line_height
        spots += [(x, y), (x + width, y)]
        for index in indexes:
            if contours := letters[index].contours:
                data = "".join(contour_path(points, is_quadratic) for points in contours)
                paths[index] = f'<path id="g{index}" d="{data}"/>\n'
                uses.append(f'<use href="#g{index}" x="{x}" y="{y}"/>\n')
                spots += [(x + dx + ink, y + dy + ink) for points in contours
                          for dx, dy, _ in points for ink in (-radius, radius)]
            x += letters[index].width
    xs, ys = zip(*spots)
    box = [min(xs), -max(ys), max(xs) - min(xs), max(ys) - min(ys)]
    if not all(-2**63 <= number < 2**63 for number in box):
        raise Refused
    pen = f' stroke="black" stroke-width="{thicken}" stroke-linejoin="round"' * (thicken > 0)
    return (f'<svg xmlns="http://www.w3.org/2000/svg" viewBox="{" ".join(map(str, box))}">\n'
            f'<defs>\n{"".join(paths.values())}</defs>\n'
            f'<g transform="scale(1,-1)"{pen}>\n{"".join(uses)}</g>\n</svg>\n')


def compare(letters, is_quadratic, lines, align, line_height, thicken=None):
    """Returns whether there was a picture."""
    try:
        expected = 0, picture(letters, is_quadratic, lines, align, line_height, thicken or 0)
    except Refused:
        expected = 1, ""
    options = ["--align", align, "--line-height", str(line_height)]
    options += ["--thicken", str(thicken)] * (thicken is not None)
    assert run("draw", "font", *options, "--", *lines) == expected, (options, lines[:3])
    return expected[0] == 0


rng, pen_rng = random.Random(1), random.Random(2)


def odd_contour(reach):
    return [(rng.randrange(-reach, reach), rng.randrange(-reach, reach), rng.random() < 0.7)
            for _ in range(rng.randint(1, 6))]


# Stet escapes an argument's stray bytes as characters such as the last of these.
alphabet = "fi {}-é💞\U0010FEFF"
drawn = 0
for _ in range(100):
    longer = ["".join(rng.choices(alphabet[:4], k=rng.choice([0, 2, 2, 3, 8]))) for _ in range(8)]
    sequences = list(dict.fromkeys(rng.sample(alphabet, len(alphabet) - (rng.random() < 0.2)) + longer))
    reach, is_quadratic = rng.choice([2, 500, 500, 2**62, 2**63]), rng.random() < 0.6
    letters = [Letter(f"n{index}", rng.choice([0, 1, 333, 65_535] * 9 + [None]), chars,
                      [odd_contour(reach) for _ in range(rng.randrange(3))])
               for index, chars in enumerate(sequences)]
    rng.shuffle(letters)
    pack(letters, is_quadratic)
    pieces = [chars.replace("{", "{{") for chars in sequences] * 3 + ["{n1}", "{n5}", "{n8}", "{"]
    for _ in range(8):
        lines = ["".join(rng.choices(pieces, k=rng.randrange(5))) for _ in range(rng.randint(1, 3))]
        align, line_height = rng.choice(["left", "center", "right"]), rng.choice([0, 7, 65_535])
        drawn += compare(letters, is_quadratic, lines, align, line_height)
        thicken = pen_rng.choice([0, 1, 2, 12, 333, 65_535])
        compare(letters, is_quadratic, lines, align, line_height, thicken)

assert 300 < drawn < 700, drawn
assert run("draw", "font", b"\xff") == (1, "")

# As many letters as a font may have, each drawn by its character and by its name.
bare = [Letter(f"n{index}", None, "", [odd_contour(500)]) for index in range(65_535)]
pack(bare, False)
bare_size = Path("font").stat().st_size
letters = [letter._replace(width=rng.randrange(4000), chars=chr(0x20000 + index))
           for index, letter in enumerate(bare)]
pack(letters, True)
assert Path("font").stat().st_size - bare_size < 4 * len(letters)
lines = ["".join(f"{letter.chars}{{{letter.name}}}" for letter in letters[start::100])
         for start in range(100)]
assert compare(letters, True, lines, "center", 1200)
assert compare(letters, True, lines, "center", 1200, thicken=65_535)
