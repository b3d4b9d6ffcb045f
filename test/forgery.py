"""Writes font files that the packer never would, with good checksums.

A message is a list of (field, number). Every context of a field has the same odds, which favor the
field's commonest symbols, so what's repeated takes almost no room.
"""
import zlib
from collections import Counter
from itertools import accumulate
from math import isqrt

# src/fields.stet has these, with their numbers of contexts.
fields = dict(
    letter_count=1, name_part=2, name_kept=1, name_added=1, name_high_bits=8, name_low_bits=8,
    record_size=1, source_count=1, source_end=1, source_distance=2, source_slot=2, run_contour=4,
    run_direction=3, run_point=3, run_size=2, contour_count=1, start_kind=1, start_x=2, start_y=2,
    point_count=4, step_shape=52, along_size=64, across_size=128, join_error=6,
)
bare_symbols = {"name_high_bits", "name_low_bits", "step_shape"}


def symbol_of(field, number):
    """Returns the symbol, and the (value, count) of the bits that follow it."""
    if field in bare_symbols:
        return number, []
    width = number.bit_length()
    if number >= 3 << 14:
        return 31, [(width - 1, 6), (number, width - 1)]
    low_bits = max(width - 2, 0)
    return 2 * low_bits + (number >> low_bits), [(number, low_bits)] * (low_bits > 0)


class Encoder:
    def __init__(self):
        self.bytes, self.low, self.range = bytearray(), 0, 1 << 56

    def put(self, start, size, precision):
        unit = self.range >> precision
        self.low += unit * start
        self.range = unit * size
        if self.low >> 56:
            self.low -= 1 << 56
            at = len(self.bytes) - 1
            while self.bytes[at] == 255:
                self.bytes[at] = 0
                at -= 1
            self.bytes[at] += 1
        if self.range < 1 << 24:
            self.bytes += (self.low >> 24).to_bytes(4, "big")
            self.low, self.range = self.low % (1 << 24) << 32, self.range << 32

    def put_bits(self, value, count):
        for shift in range(0, count, 16):
            precision = min(count - shift, 16)
            self.put((value >> shift) % (1 << precision), 1, precision)

    def put_message(self, message, levels):
        starts = {field: starts_of(levels[field]) for field in {field for field, _ in message}}
        for field, number in message:
            symbol, bits = symbol_of(field, number)
            start, end = starts[field][symbol:symbol + 2]
            self.put(start, end - start, 12)
            for value, count in bits:
                self.put_bits(value, count)

    def put_model(self, levels):
        for field, context_count in fields.items():
            self.put_bits(1, 1)
            self.put_bits(31, 5)
            for previous, level in zip([0] + levels[field], levels[field]):
                code = zigzag(level - previous) + 1
                low_bits = code.bit_length() - 1
                self.put_bits(1, low_bits + 1)
                self.put_bits(code, low_bits)
            for _ in range(context_count - 1):
                self.put_bits(0, 1)

    def finish(self):
        return bytes(self.bytes) + self.low.to_bytes(7, "big").rstrip(b"\0")


def zigzag(number):
    return 2 * number if number >= 0 else -2 * number - 1


def starts_of(levels):
    weights = list(accumulate((64 * level * level + 1 for level in levels), initial=0))
    return [symbol + weight * (4096 - 32) // weights[-1] for symbol, weight in enumerate(weights)]


def levels_of(messages):
    counts = {field: [0] * 32 for field in fields}
    for message, copies in Counter(messages).items():
        for (field, number), count in Counter(message).items():
            counts[field][symbol_of(field, number)[0]] += count * copies
    return {field: [isqrt(63 * 63 * count // max(*own, 1)) for count in own]
            for field, own in counts.items()}


def spelling(part, previous=b""):
    """The message for a new stem or suffix."""
    kept = next((at for at, (a, b) in enumerate(zip(part, previous)) if a != b), 0)
    message = [("name_part", 0), ("name_kept", kept), ("name_added", len(part) - kept)]
    for byte in part[kept:]:
        message += [("name_high_bits", byte // 32), ("name_low_bits", byte % 32)]
    return message


same_part = [("name_part", 1)]


def names(stems):
    """The message for names that have no suffixes."""
    message = [("letter_count", len(stems))]
    for index, stem in enumerate(stems):
        message += spelling(stem.encode(), stems[index - 1].encode() if index else b"")
        message += same_part if index else spelling(b"")
    return message


def sources(index, letters):
    """The start of a record."""
    message, end = [("source_count", len(letters))], index
    for letter in sorted(letters, reverse=True):
        is_from_front = letter < end - 1 - letter
        message += [("source_end", int(is_from_front)),
                    ("source_distance", letter if is_from_front else end - 1 - letter)]
        end = letter
    return message


no_contours = [("contour_count", 0)]


def start(x, y):
    return [("start_kind", 1), ("start_x", zigzag(x)), ("start_y", zigzag(y))]


def one_point(x, y):
    return [("contour_count", 1), ("source_slot", 0), ("point_count", 0)] + start(x, y)


def font(name_message, records):
    """Each record is a tuple, so that one that's repeated is only coded once."""
    levels, coded = levels_of(records), {}
    for record in set(records):
        encoder = Encoder()
        encoder.put_message(record, levels)
        coded[record] = encoder.finish()
    records = [coded[record] for record in records]

    directory = tuple(name_message + [("record_size", len(record)) for record in records])
    levels.update((field, own) for field, own in levels_of([directory]).items() if any(own))
    encoder = Encoder()
    encoder.put_model(levels)
    encoder.put_message(directory, levels)
    head = encoder.finish()

    file, size = bytearray(b"COP1\xff"), len(head)
    while size >= 128:
        file.append(128 + size % 128)
        size //= 128
    file += bytes([size]) + head + b"".join(records)
    return bytes(file) + zlib.crc32(file).to_bytes(4, "little")
