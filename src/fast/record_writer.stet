// Puts the records that ../record describes in a sink, from flat outlines.

import leb128
import ../fields { Context, Sink, min_huge }
import ./contexts
import ./flat { Dot, Outlines, is_on_curve, x_of, y_of }
import ./heading { Heading, along_number, step_between }
import ./spelling { Spelling }

// ../runs's Run. `start` and `end` are positions among the font's dots, and both contours are
// numbered through the font. `point` is counted from the start of the source contour.
pub data Run {
  contour: u32,
  start: u32,
  end: u32,
  letter: u32,
  source: u32,
  point: u32,
  is_backward: Bool,
}

// Replaces `sources` with the letters that the runs come from, latest first.
pub fn list_sources(runs: [Run], edit sources: List<u32>) {
  claim sources == sources_of(runs)

  sources.clear()
  for run in runs {
    later = sources.count(source => source > run.letter)
    if sources.get(later) != run.letter { sources.insert(later, run.letter) }
  }
}

pub spec fn sources_of(runs: [Run]) -> [u32] {
  claim result.size <= runs.size and every run in runs { result.has(run.letter) }

  run = runs.last() else return []
  sources = sources_of(runs[..runs.size - 1])
  later = sources.count(source => source > run.letter)
  if sources.get(later) == run.letter {
    sources
  } else {
    sources[..later] + [run.letter] + sources[later..]
  }
}

// These stand in for those of ../fields, which are too long to be inlined.
pub inline fn put_number<S: Sink>(edit sink: S, context: Context, number: u64) {
  if number >= min_huge { return fields.put_number(edit sink, context, number) }

  low_bits = (number >> 2).bit_width()
  sink.symbol(context, 2 * low_bits + Int(number >> low_bits))
  sink.bits(number, low_bits)
}

inline fn put_size<S: Sink>(edit sink: S, context: Context, size: Int) {
  put_number(edit sink, context, u64(size))
}

inline fn put_signed<S: Sink>(edit sink: S, context: Context, number: Int) {
  put_number(edit sink, context, leb128.zigzag(number))
}

pub data Record { outlines: read Outlines, letter: Size, sources: [u32] }

// `runs` are in order. `spell` has to put a range of dots, and is told where their contour starts.
pub inline fn Record.put<S: Sink>(
  self,
  edit sink: S,
  runs: [Run],
  spell: fn(edit S, Size, Size, Size),
) {
  @put_sources(edit sink)
  (first, end) = (@outlines.letter_starts[@letter], @outlines.letter_starts[@letter + 1])
  put_size(edit sink, contexts.contour_count, end - first)
  var index = 0
  for contour in first..end {
    start = @outlines.contour_starts[contour]
    var previous: read Run? = none
    while runs.get(index) is some(run) and run.contour == contour {
      @put_link(edit sink, previous, run)
      spell(edit sink, start, (previous?.end else start) + 1, run.start + 1)
      previous = run
      index += 1
    }

    @put_last_link(edit sink, contour, previous)
    spell(edit sink, start, (previous?.end else start) + 1, @outlines.contour_starts[contour + 1])
  }
}

pub fn Record.put_sources<S: Sink>(self, edit sink: S) {
  put_size(edit sink, contexts.source_count, @sources.size)
  var end = @letter
  for source in @sources {
    from_end = end - 1 - source
    is_from_front = source < from_end
    sink.symbol(contexts.source_end, Int(is_from_front))
    put_size(edit sink, contexts.source_distance + Int(is_from_front), min(Int(source), from_end))
    end = source
  }
}

// Puts the link to a run, from the run before it or else from its contour's start.
pub fn Record.put_link<S: Sink>(self, edit sink: S, previous: read Run?, run: Run) {
  first = @outlines.contour_starts[run.contour]
  is_first = Int(previous is none)
  put_size(edit sink, contexts.source_slot + is_first, @slot_of(run.letter))
  put_size(edit sink, contexts.point_count + 2 * is_first, run.start - (previous?.end else first))
  @put_run(edit sink, previous, run, first)
  if previous is none {
    traced = if run.start == first { some(@outlines.contour(run.source)[run.point]) } else { none }
    @put_start(edit sink, run.contour, traced)
  }
}

inline fn Record.slot_of(self, letter: u32) -> Size { @sources.count(source => source >= letter) }

// `first` is where the run's contour starts.
inline fn Record.put_run<S: Sink>(self, edit sink: S, previous: read Run?, run: Run, first: u32) {
  first_source = @outlines.letter_starts[run.letter]
  if @outlines.letter_starts[run.letter + 1] - first_source > 1 {
    number = run.contour - @outlines.letter_starts[@letter]
    put_size(edit sink, contexts.run_contour + min(number, 3), run.source - first_source)
  }

  var direction = 0, expected = 0, context = 1 + Int(run.start == first)
  if previous is some(earlier) {
    direction = 1 + Int(earlier.is_backward)
    if earlier.source == run.source and earlier.is_backward == run.is_backward {
      steps = Int(run.start - earlier.start)
      (expected, context) = (Int(earlier.point) + if run.is_backward { -steps } else { steps }, 0)
    }
  }

  source = @outlines.contour(run.source)
  size = Int(run.end - run.start)
  sink.symbol(contexts.run_direction + direction, Int(run.is_backward))
  put_size(edit sink, contexts.run_point + context, flat.wrapped(run.point - expected, source.size))
  size_context = contexts.run_size + Int((run.start == first) & (run.point == 0))
  put_size(edit sink, size_context, size * Int(size != source.size - 1 - run.point))
}

// Puts the link to a contour's end.
pub fn Record.put_last_link<S: Sink>(self, edit sink: S, contour: Size, previous: read Run?) {
  is_first = Int(previous is none)
  gap = @outlines.contour_starts[contour + 1]
    - 1
    - (previous?.end else @outlines.contour_starts[contour])
  put_size(edit sink, contexts.source_slot + is_first, 0)
  put_size(edit sink, contexts.point_count + 2 * is_first + 1, gap)
  if previous is none { @put_start(edit sink, contour, none) }
}

fn Record.put_start<S: Sink>(self, edit sink: S, contour: Size, traced: Dot?) {
  start = @outlines.dots[@outlines.contour_starts[contour]]
  expected = traced
    else if contour == @outlines.letter_starts[@letter] {
      flat.origin
    } else {
      @outlines.dots[@outlines.contour_starts[contour - 1]]
    }

  sink.symbol(contexts.start_kind, Int(is_on_curve(start)))
  put_signed(edit sink, contexts.start_x + Int(traced is none), x_of(start) - x_of(expected))
  put_signed(edit sink, contexts.start_y + Int(traced is none), y_of(start) - y_of(expected))
}

// Puts the dots from `from` up to `end`, of the contour that starts at `first`.
pub fn put_points<S: Sink>(
  edit sink: S,
  dots: [Dot],
  spellings: [Spelling],
  first: Size,
  from: Size,
  end: Size,
) {
  var step = step_between(dots[max(from - 2, first)], dots[from - 1])
  for at in from..end {
    heading = Heading.of(step)
    step = step_between(dots[at - 1], dots[at])
    put_point(edit sink, heading, step, spellings[at])
  }
}

pub inline fn put_point<S: Sink>(
  edit sink: S,
  heading: Heading,
  step: (Int, Int),
  spelled: Spelling,
) {
  (along, across) = heading.offset(step)
  (shape_context, shape) =
    spelling.shape_symbol(spelling.shape_part(spelled)) else panic("it isn't a starting point")
  sink.symbol(shape_context, shape)
  if spelling.along_symbol(spelling.along_part(spelled)) is some((context, _)) {
    put_size(edit sink, context, along_number(along))
  }

  if spelling.bend_symbol(spelling.bend_part(spelled)) is some((context, _)) {
    put_number(edit sink, context, heading.bend_number(shape, along, across))
  }
}
