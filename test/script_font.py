"""Prints a made-up script font: python3 script_font.py LETTERS [SEED]

Each letter has a plain form and twelve alternates. An alternate joins flourishes, from a stock that
all letters draw on, to both ends of the letter's body. As in a real font, some are drawn the other
way round or from another starting point, and some have a point nudged.
"""
import math
import random
import sys

rng = random.Random(int(sys.argv[2]) if len(sys.argv) > 2 else 1)


def stroke(segments):
    """Returns the points of smoothly joined cubic segments, from 0,0."""
    x = y = 0.0
    angle, turn = rng.uniform(0, math.tau), rng.choice([-1, 1])
    points = [(0, 0, True)]
    for _ in range(segments):
        size = rng.uniform(20, 110)
        if rng.random() < 0.25:
            turn = -turn
        for index in range(3):
            if index > 0:
                angle += turn * rng.uniform(0.3, 0.7)
            length = size * rng.uniform(0.8, 1.25)
            x, y = x + length * math.cos(angle), y + length * math.sin(angle)
            points.append((round(x), round(y), index == 2))
    return points


def joined(first, second):
    dx, dy = first[-1][0] - second[0][0], first[-1][1] - second[0][1]
    return first + [(x + dx, y + dy, on_curve) for x, y, on_curve in second[1:]]


def alternate(body, flourishes):
    points = body
    for _ in range(2):
        points = joined(joined(points, stroke(1)), rng.choice(flourishes))[::-1]
    if rng.random() < 0.2:
        points.reverse()
    if rng.random() < 0.2:
        start = 3 * rng.randrange(len(points) // 3)
        points = points[start:] + points[:start]
    if rng.random() < 0.3:
        index = rng.randrange(len(points))
        x, y, on_curve = points[index]
        points[index] = (x + 1, y, on_curve)
    return points


def show(name, points):
    print("letter", name)
    print(" ".join(f"{x},{y}" if on_curve else f"({x},{y})" for x, y, on_curve in points))


flourishes = [stroke(rng.randint(5, 14)) for _ in range(40)]
for number in range(int(sys.argv[1])):
    name = chr(ord("a") + number) if number < 26 else f"letter{number}"
    body = stroke(rng.randint(12, 24))
    show(name, body)
    for version in range(1, 13):
        show(f"{name}.swash{version}", alternate(body, flourishes))
