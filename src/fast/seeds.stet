// Numbers the seeds of ../search, once, so that each round of planning can look them up in a list.

import ./flat { Dot, Outlines, Unusual, shift_between }

// A stroke is a seed and its reverse. A dot's seed is four times its stroke's number, plus 2 if it
// goes the other way, plus 1 if the two ways differ. It's `lone_seed` if no other dot has the
// stroke.
pub type Seed = u32
pub const lone_seed: Seed = 0
pub data Seeds { of_dots: List<Seed>, slot_count: Size }

pub inline fn forward_slot(seed: Seed) -> u32 { seed / 2 }
pub inline fn backward_slot(seed: Seed) -> u32 { (seed / 2) ^ (seed % 2) }

pub fn seeds_of(outlines: Outlines) -> Seeds {
  var strokes = Strokes.new(outlines.dots.size), of_dots = List.filled(outlines.dots.size, u32(0))
  for number in 0..outlines.contour_starts.size - 1 {
    contour = outlines.contour(number)
    first = outlines.contour_starts[number]
    strokes.number_seeds(contour, edit of_dots[first..first + contour.size])
  }

  stroke_count = renumber(edit of_dots, edit strokes.earlier)
  Seeds { of_dots, slot_count: 2 * stroke_count }
}

// Leaves numbers only to the strokes that recur, which keeps the finder's tables small. `scratch`
// has room for each stroke.
fn renumber(edit seeds: [Seed], edit scratch: [u32]) -> Size {
  scratch.fill(0)
  for seed in seeds { scratch[seed / 4] += 1 }
  var count: u32 = 0
  for edit entry in scratch {
    recurs = u32(entry > 1)
    count += recurs
    entry = 4 * count * recurs
  }

  for edit seed in seeds { seed = scratch[seed / 4] + min(seed % 4, scratch[seed / 4]) }
  count + 1
}

// A hash table whose chains run through `earlier`. Stroke 0 ends them, and has a key that no stroke
// has.
type Strokes { latest: List<u32>, keys: List<u64>, earlier: List<u32> }

const no_key = 1 << 32

// Only strokes that were picked to collide make a longer chain. The plain code isn't slowed by
// those.
const max_chain = 64

fn Strokes.new(dot_count: Size) -> Strokes {
  var strokes = Strokes { latest: List.filled(dot_count / 2 + 1, 0), keys: [no_key], earlier: [0] }
  strokes.keys.reserve_exact(dot_count)
  strokes.earlier.reserve_exact(dot_count)
  strokes
}

fn Strokes.number_seeds(edit self, contour: [Dot], edit seeds: [Seed]) {
  require seeds.size == contour.size, contour.size > 0

  var before = contour[contour.size - 1], stroke: Int = 0, direction = 1
  for at, dot in contour {
    after = contour[if at + 1 < contour.size { at + 1 } else { 0 }]
    (back, ahead) = (shift_between(dot, before), shift_between(dot, after))
    key = (u64(min(back, ahead)) << 32) | max(back, ahead) | (dot % 2)

    // Where outlines repeat, their strokes come in the order that they were numbered in, or its
    // reverse.
    if @keys.get(stroke + direction) == key {
      stroke += direction
    } else {
      found = @find_or_add(key)
      (stroke, direction) = (found, 1 - 2 * Int(found == stroke - 1))
    }

    seeds[at] = u32(4 * stroke + 2 * Int(back > ahead) + Int(back != ahead))
    before = dot
  }
}

inline fn Strokes.find_or_add(edit self, key: u64) -> Size {
  bucket = Int(((key ^ (key >> 29)) *% 0x9e37_79b9_7f4a_7c15).mul_high(u64(@latest.size)))
  var stroke = @latest[bucket]
  for _ in 0..max_chain {
    if stroke == 0 {
      @earlier.push(replace(edit @latest[bucket], u32(@keys.size)))
      @keys.push(key)
      return @keys.size - 1
    }

    if @keys[stroke] == key { return stroke }
    stroke = @earlier[stroke]
  }

  fail Unusual {}
}
