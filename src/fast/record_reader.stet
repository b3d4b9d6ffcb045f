// Reads the records that ../record and ../points describe, into drawings.

import ../needs { MaxNeeds }
import ../size_limit
import ./contexts
import ./drawing { Drawing }
import ./flat { Dot, Unusual, dot_at, is_on_curve, shift_between, span, x_of, y_of }
import ./heading { Heading, along_of, dot_after, has_along, has_bend, scale, step_between }
import ./reader { Reader, Starts }

// Returns the record's sources, and a reader of the rest of it.
pub simd fn read_sources(
  bytes: [u8],
  model: [Starts],
  index: Size,
  max_needs: MaxNeeds,
) -> (List<u32>, Reader) {
  claim if succeeds {
    every source in result.0 { source < index }
  }

  var input = Reader.new(bytes), end = index, sources = List<u32>()
  count = input.number(model[contexts.source_count])
  if count > max_needs { fail Unusual {} }
  sources.reserve_exact(count)
  for _ in 0..count {
    is_from_front = input.flag(model[contexts.source_end])
    distance = input.number(model[contexts.source_distance + Int(is_from_front)])
    if distance >= end { fail Unusual {} }
    end = if is_from_front { distance } else { end - 1 - distance }
    sources.push(u32(end))
  }

  (sources, input)
}

// Reads the rest of a record, given the letters that `read_sources` named.
pub simd fn read_contours(
  start: Reader,
  model: [Starts],
  sources: [read Drawing],
  max_size: Size,
) -> Drawing {
  claim if succeeds { result.dots.size <= max_size }

  // The limit on points is a limit on work too.
  claim read_run.calls.size <= max_size + 1

  var input = copy start, expected_start = flat.origin, dots = List<Dot>(), starts = List<u32>()
  dots.reserve(512)  // Shrinking once is quicker than growing several times.
  starts.reserve(4)
  starts.push(0)
  for number in 0..input.number(model[contexts.contour_count]) {
    invariant read_run.calls.size <= dots.size <= max_size

    first = dots.size
    var previous: Run? = none
    loop {
      is_first = Int(previous is none)
      slot = input.number(model[contexts.source_slot + is_first])
      gap = input.number(model[contexts.point_count + 2 * is_first + Int(slot == 0)])
      var next: Run? = none
      if slot > 0 {
        if slot > sources.size { fail Unusual {} }
        next = read_run(edit input, model, slot - 1, sources[slot - 1], number, previous, gap)
      }

      size_limit.check(dots.size + is_first + gap + (next?.size else 0), max_size)
      if previous is none {
        var is_traced = false
        if next is some(run) and gap == 0 {
          (expected_start, is_traced) = (sources[run.slot].dots[run.source + run.point], true)
        }

        expected_start = read_start(edit input, model, expected_start, is_traced)
        dots.push(expected_start)
      }

      if gap > 0 { input = read_points(input, model, edit dots, first, gap) }

      run = next else break
      end = dots.size
      dots.grow_by(run.size, 0)
      follow(run, sources[run.slot].dots, dots[end - 1], edit dots[end..])
      previous = run
    }

    starts.push(u32.of(dots.size) else fail Unusual {})
  }

  dots.shrink_to_fit()
  Drawing { dots, starts }
}

// `source` is where the source contour starts among the dots of the letter in that slot, and
// `point` is counted from there.
type Run {
  start: Size,
  size: Size,
  slot: Size,
  source: u32,
  source_size: u32,
  point: Size,
  is_backward: Bool,
}

inline fn read_run(
  edit input: Reader,
  model: [Starts],
  slot: Size,
  letter: Drawing,
  number: Size,
  previous: Run?,
  gap: Size,
) -> Run {
  bounds = letter.starts
  contour = if bounds.size > 2 {
    input.number(model[contexts.run_contour + min(number, 3)])
  } else {
    0
  }

  if contour + 1 >= bounds.size { fail Unusual {} }
  (source, source_size) = (bounds[contour], bounds[contour + 1] - bounds[contour])

  var start = gap, direction = 0
  if previous is some(run) {
    (start, direction) = (run.start + run.size + gap, 1 + Int(run.is_backward))
  }

  is_backward = input.flag(model[contexts.run_direction + direction])

  var expected = 0, context = 1 + Int(start == 0)
  if previous is some(run)
      and run.slot == slot
      and run.source == source
      and run.is_backward == is_backward {
    expected = run.point + if is_backward { run.start - start } else { start - run.start }
    context = 0
  }

  point = flat.wrapped(expected + input.number(model[contexts.run_point + context]), source_size)
  code = input.number(model[contexts.run_size + Int(start + point == 0)])
  size = if code == 0 { Int(source_size) - 1 - point } else { code }
  if not (0 < size <= source_size) { fail Unusual {} }
  Run { start, size, slot, source, source_size, point, is_backward }
}

inline fn read_start(edit input: Reader, model: [Starts], expected: Dot, is_traced: Bool) -> Dot {
  on_curve = input.flag(model[contexts.start_kind])
  dx = input.signed(model[contexts.start_x + Int(not is_traced)])
  dy = input.signed(model[contexts.start_y + Int(not is_traced)])
  dot_at(x_of(expected) + dx, y_of(expected) + dy, on_curve)
}

// Fills `added` with the run's points, which follow `last`. `dots` are its source letter's.
simd fn follow(run: Run, dots: [Dot], last: Dot, edit added: [Dot]) {
  source = dots[run.source..run.source + run.source_size]
  shift = shift_between(source[run.point], last)
  var all_bits: u32 = 0
  if run.is_backward {
    count = min(added.size, run.point)
    all_bits |= copy_backward(source[..run.point], shift, edit added[..count])
    all_bits |= copy_backward(source, shift, edit added[count..])
  } else {
    count = min(added.size, source.size - 1 - run.point)
    all_bits |= copy_forward(source[run.point + 1..], shift, edit added[..count])
    all_bits |= copy_forward(source, shift, edit added[count..])
  }

  if all_bits & flat.spare_bits != 0 { fail Unusual {} }
}

// These two return every bit that's set in any of the new dots.
inline fn copy_forward(from: [Dot], shift: u32, edit to: [Dot]) -> u32 {
  require to.size <= from.size

  var all_bits: u32 = 0
  for index in 0..to.size {
    to[index] = from[index] +% shift
    all_bits |= to[index]
  }

  all_bits
}

inline fn copy_backward(from: [Dot], shift: u32, edit to: [Dot]) -> u32 {
  require to.size <= from.size

  var all_bits: u32 = 0
  for index in 0..to.size {
    to[index] = from[from.size - 1 - index] +% shift
    all_bits |= to[index]
  }

  all_bits
}

// Adds `count` points to the contour that starts at `first`, and returns a reader of what follows.
simd fn read_points(
  take input: Reader,
  model: [Starts],
  edit dots: List<Dot>,
  first: Size,
  count: Size,
) -> Reader {
  claim if succeeds { dots.size == old dots.size + count }

  (second_last, third_last) = (dots[max(dots.size - 2, first)], dots[max(dots.size - 3, first)])
  var last = dots[dots.size - 1], kinds = 2 * Int(is_on_curve(last)) + Int(is_on_curve(second_last))
  var step = step_between(second_last, last), step_before = step_between(third_last, second_last)
  for _ in 0..count {
    heading = Heading.of(step)
    shape = input.symbol(model[contexts.step_shape + heading.shape_index(step_before, kinds)])
    if shape >= 24 { fail Unusual {} }
    on_curve = shape / 4 % 2
    role = 2 * kinds + on_curve

    var along = 0, guide = scale(heading.along)
    if has_along(shape) {
      number = input.number(model[contexts.along_size + 8 * role + guide])
      if number + 1 >= span { fail Unusual {} }
      (along, guide) = (along_of(shape, number), 8 + scale(number + 1))
    }

    var across = 0
    if shape % 4 == 1 {
      context = contexts.join_error + min(heading.tolerance(along).bit_width(), 5)
      across = heading.across_of(shape, along, input.number(model[context]))
    } else if has_bend(shape) {
      context = contexts.across_size + 16 * role + guide
      across = heading.across_of(shape, along, input.number(model[context]))
    }

    step_before = step
    step = heading.step(along, across)
    last = dot_after(last, step, shape)
    dots.push(last)
    kinds = 2 * on_curve + kinds / 2
  }

  input
}
