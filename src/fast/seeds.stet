// Numbers the seeds of ../search, once, so that each round of planning can look them up in a list.

import ./flat { Dot, Outlines, Unusual, shift_between }

// A stroke is a seed and its reverse. A dot's seed is four times its stroke's number, plus 2 if it
// goes the other way, plus 1 if the two ways differ. It's `lone_seed` if no other dot has the
// stroke.
pub type Seed = u32
pub const lone_seed: Seed = 0
pub data Seeds { of_dots: List<Seed>, slot_count: Size }

pub inline fn forward_slot(seed: Seed) -> u32 { seed / 2 }
pub inline fn backward_slot(seed: Seed) -> u32 { (seed / 2) ^ (seed % 2) }

const block_size = 512

pub fn seeds_of(outlines: Outlines) -> Seeds {
  dots = outlines.dots
  var strokes = Strokes.new(dots.size), of_dots = List.filled(dots.size, u32(0))
  var befores = [u32(0); block_size], afters = [u32(0); block_size], contour = 0
  for first in 0..dots.size by block_size {
    end = min(first + block_size, dots.size)
    (low, high) = (max(first, 1), min(end, dots.size - 1))
    befores[low - first..end - first].copy_from(dots[low - 1..end - 1])
    afters[..high - first].copy_from(dots[first + 1..high + 1])

    // A contour's ends are each other's neighbors.
    while outlines.contour_starts[contour] < end {
      (start, last) = (outlines.contour_starts[contour], outlines.contour_starts[contour + 1] - 1)
      if start >= first { befores[start - first] = dots[last] }
      if last >= end { break }
      afters[last - first] = dots[start]
      contour += 1
    }

    strokes.number_seeds(befores, dots[first..end], afters, edit of_dots[first..end])
  }

  stroke_count = renumber(edit of_dots, edit strokes.earlier)
  Seeds { of_dots, slot_count: 2 * stroke_count }
}

// Leaves numbers only to the strokes that recur, which keeps the finder's tables small. `scratch`
// has room for each stroke.
fn renumber(edit seeds: [Seed], edit scratch: [u32]) -> Size {
  scratch.fill(0)
  for seed in seeds { scratch[seed / 4] += 1 }
  var count: u32 = 0
  for edit entry in scratch {
    recurs = u32(entry > 1)
    count += recurs
    entry = 4 * count * recurs
  }

  for edit seed in seeds { seed = scratch[seed / 4] + min(seed % 4, scratch[seed / 4]) }
  count + 1
}

// A hash table whose chains run through `earlier`. Stroke 0 ends them, and has a key that no stroke
// has.
type Strokes { latest: List<u32>, keys: List<u64>, earlier: List<u32> }

const no_key = 1 << 32

// Only strokes that were picked to collide make a longer chain. The plain code isn't slowed by
// those.
const max_chain = 64

fn Strokes.new(dot_count: Size) -> Strokes {
  Strokes { latest: List.filled(dot_count / 2 + 1, 0), keys: [no_key], earlier: [0] }
}

type Block = [Dot; block_size]

simd fn Strokes.number_seeds(
  edit self,
  befores: Block,
  dots: [Dot],
  afters: Block,
  edit seeds: [Seed],
) {
  require seeds.size == dots.size, dots.size <= block_size

  var keys = [u64(0); block_size + 2 * lookahead]
  for at, dot in dots {
    (back, ahead) = (shift_between(dot, befores[at]), shift_between(dot, afters[at]))
    keys[at] = (u64(min(back, ahead)) << 32) | u64(max(back, ahead) | (dot % 2))
    seeds[at] = 2 * u32(back > ahead) + u32(back != ahead)
  }

  var at: Size = 0, stroke = 0
  while at < dots.size {
    @latest.prefetch(@bucket(keys[at + 2 * lookahead]))
    @keys.prefetch(@latest[@bucket(keys[at + lookahead])])
    found = @find_or_add(keys[at])
    direction = 1 - 2 * Int(found == stroke - 1)
    stroke = found

    // Where outlines repeat, their strokes come in the order that they were numbered in, or its
    // reverse.
    loop {
      seeds[at] |= u32(4 * stroke)
      at += 1
      if at == dots.size or @keys.get(stroke + direction) != keys[at] { break }
      stroke += direction
    }
  }
}

const lookahead = 4

inline fn Strokes.bucket(self, key: u64) -> Int {
  Int(((key ^ (key >> 29)) *% 0x9e37_79b9_7f4a_7c15).mul_high(u64(@latest.size)))
}

inline fn Strokes.find_or_add(edit self, key: u64) -> Size {
  bucket = @bucket(key)
  var stroke = @latest[bucket]
  for _ in 0..max_chain {
    if stroke == 0 {
      @earlier.push(replace(edit @latest[bucket], u32(@keys.size)))
      @keys.push(key)
      return @keys.size - 1
    }

    if @keys[stroke] == key { return stroke }
    stroke = @earlier[stroke]
  }

  fail Unusual {}
}
