"""Prints a made-up text font: python3 text_font.py LETTERS [SEED]

A plain letter has a few short contours of quadratic curves and straight lines, often with serifs
from a common stock. An accented letter repeats a plain one's contours, and adds a shifted mark.
"""
import math
import random
import sys

rng = random.Random(int(sys.argv[2]) if len(sys.argv) > 2 else 1)


def steps(count, serifs=()):
    """Returns at least that many steps, each as (dx, dy, on_curve)."""
    found, angle = [], rng.uniform(0, math.tau)
    while len(found) < count:
        kind = rng.random()
        if serifs and kind < 0.1:
            found += rng.choice(serifs)
        elif kind < 0.55:
            angle = (round(angle / (math.pi / 2)) + rng.choice([-1, 1])) * math.pi / 2
            size = rng.choice([170, 184, 202, rng.randrange(30, 900), rng.randrange(30, 900)])
            found.append((round(size * math.cos(angle)), round(size * math.sin(angle)), True))
        else:
            for on_curve in False, True:
                angle += on_curve * rng.uniform(0.3, 1.2)
                size = rng.uniform(30, 280)
                found.append((round(size * math.cos(angle)), round(size * math.sin(angle)), on_curve))
    return found


def contour(count, serifs=()):
    points = [(rng.randrange(100, 1200), rng.choice([0, 1120, 1493, rng.randrange(1500)]), True)]
    for dx, dy, on_curve in steps(count - 1, serifs):
        points.append((points[-1][0] + dx, points[-1][1] + dy, on_curve))
    return points


serifs = [steps(4) for _ in range(24)]
marks = [contour(rng.randint(4, 10)) for _ in range(30)]
plain_forms, code = [], 0x20
for number in range(int(sys.argv[1])):
    if number < 100 or rng.random() < 0.55:
        contours = [contour(rng.randint(4, 24), serifs) for _ in range(rng.randint(1, 3))]
        plain_forms.append(contours)
    else:
        base = rng.choice(rng.choice([plain_forms[:100], plain_forms[-60:], plain_forms]))
        dx, dy = rng.randrange(-200, 400), rng.choice([0, 373])
        contours = base + [[(x + dx, y + dy, on_curve) for x, y, on_curve in rng.choice(marks)]]
    code += 1 if rng.random() < 0.95 else rng.randrange(2, 40)
    print(f"letter uni{code:04X}")
    for points in contours:
        print(" ".join(f"{x},{y}" if on_curve else f"({x},{y})" for x, y, on_curve in points))
