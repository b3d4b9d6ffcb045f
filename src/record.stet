// A record is one letter's outlines, as a message of its own:
//
//   the sources, which are the earlier letters that it takes runs from
//   the number of contours, and for each:
//     a link, the starting point, and the points before the first run
//     for each run, a link, and the points between that run and the next, or the end
//
// A link says how many points are spelled out next, and which run follows them, if any.

import ./fields { Context, Field, Sink, put_signed, put_size }
import ./needs { MaxNeeds }
import ./outline { Contour, Letter, Point, Step }
import ./points { put_point, read_point }
import ./range_coder { Damaged }
import ./runs { Plan, Run, Trace }
import ./size_limit
import ./symbols { Reader }

// One of a font's letters, with the sources that its record lists, latest first.
pub data Record { letters: [Letter], index: Size, sources: List<Size> }

pub fn put_record<S: Sink>(edit sink: S, letters: [Letter], index: Size, plan: Plan) {
  record = Record { letters, index, sources: runs.sources_of(plan) }
  record.put_sources(edit sink)
  put_size(edit sink, Field.contour_count.context(), letters[index].contours.size)
  for number, contour in letters[index].contours {
    for link in 0..=plan[number].size {
      (previous, next) = (plan[number].get(link - 1), plan[number].get(link))
      record.put_link(edit sink, number, previous, next)
      for at in (previous?.end() else 0) + 1..=(next?.start else (contour.size - 1)) {
        put_point(edit sink, contour[..at], contour[at])
      }
    }
  }
}

// A source is usually just before the letter, as a's is for a.swash, or else near the front of the
// font, where a flourish first appeared. So it's counted from whichever end is nearer.
pub fn Record.put_sources<S: Sink>(self, edit sink: S) {
  put_size(edit sink, Field.source_count.context(), @sources.size)
  var end = @index
  for source in @sources {
    from_end = end - 1 - source
    is_from_front = source < from_end
    sink.symbol(Field.source_end.context(), Int(is_from_front))
    put_size(edit sink, Field.source_distance.context(Int(is_from_front)), min(source, from_end))
    end = source
  }
}

pub fn read_sources(edit reader: Reader, index: Size, max_needs: MaxNeeds) -> List<Size> {
  // No letter can need itself, even through others.
  claim if succeeds {
    every source in result { source < index }
  }

  count = reader.size(Field.source_count.context())
  if count > max_needs { fail Damaged {} }
  var sources = List<Size>(), end = index
  for _ in 0..count {
    is_from_front = reader.flag(Field.source_end.context())
    distance = reader.size(Field.source_distance.context(Int(is_from_front)))
    if distance >= end { fail Damaged {} }
    end = if is_from_front { distance } else { end - 1 - distance }
    sources.push(end)
  }

  sources
}

// Puts the link between two runs of the contour with that number. None stands for its start or end.
pub fn Record.put_link<S: Sink>(self, edit sink: S, number: Size, previous: Run?, next: Run?) {
  contours = @letters[@index].contours
  gap = (next?.start else (contours[number].size - 1)) - (previous?.end() else 0)
  slot = next.map(run => @sources.find(run.trace.letter) else panic("the source is listed"))
  put_size(edit sink, slot_context(previous), (slot else -1) + 1)
  put_size(edit sink, gap_context(previous, next is none), gap)

  var traced_start: Point? = none
  if next is some(run) {
    source = @letters[run.trace.letter].contours
    put_run(edit sink, source, number, previous, run)
    if run.start == 0 { traced_start = source[run.trace.contour][run.trace.point] }
  }

  if previous is none {
    put_start(edit sink, contours[..number], traced_start, contours[number][0])
  }
}

// Reads the rest of a record, given the letters that `read_sources` named.
pub fn read_contours(edit reader: Reader, sources: [read Letter], max_size: Size) -> List<Contour> {
  claim if succeeds { result.sum(contour => contour.size) <= max_size }

  // The limit on points is a limit on work too.
  claim read_link.calls.size <= max_size + 1

  var contours = List<Contour>(), room = max_size
  for _ in 0..reader.size(Field.contour_count.context()) {
    invariant room == max_size - contours.sum(contour => contour.size)

    contour = read_contour(edit reader, sources, contours, room)
    room -= contour.size
    contours.push(contour)
  }

  contours
}

fn read_contour(
  edit reader: Reader,
  sources: [read Letter],
  earlier: [Contour],
  room: Size,
) -> Contour {
  claim if succeeds { read_link.calls.size <= result.size <= room }
  claim read_link.calls.size <= room + 1

  var link = read_link(edit reader, sources, earlier.size, none)
  var traced_start: Point? = none
  if link.next is some(run) and run.start == 0 {
    traced_start = sources[run.trace.letter].contours[run.trace.contour][run.trace.point]
  }

  var contour: List<Point> = [read_start(edit reader, earlier, traced_start)]
  loop {
    invariant read_link.calls.size <= contour.size
    invariant if link.next is some(next) { next.size > 0 }

    size_limit.check(contour.size + link.gap + (link.next?.size else 0), room)
    for _ in 0..link.gap { contour.push(read_point(edit reader, contour)) }
    run = link.next else return contour
    source = sources[run.trace.letter].contours[run.trace.contour]
    var trace = copy run.trace
    for at in run.start..run.end() { contour.push(contour[at].after(trace.take_step(source))) }
    link = read_link(edit reader, sources, earlier.size, run)
  }
}

// A link as it's read. Its run names a letter by that letter's position among the sources.
data Link { gap: Size, next: Run? }

fn read_link(edit reader: Reader, sources: [read Letter], number: Size, previous: Run?) -> Link {
  slot = reader.size(slot_context(previous)) - 1
  gap = reader.size(gap_context(previous, slot < 0))
  if slot < 0 { return Link { gap, next: none } }

  source = sources.get(slot) else fail Damaged {}
  start = Size.of((previous?.end() else 0) + gap) else fail Damaged {}
  Link { gap, next: read_run(edit reader, source.contours, number, previous, slot, start) }
}

fn slot_context(previous: Run?) -> Context { Field.source_slot.context(Int(previous is none)) }

fn gap_context(previous: Run?, is_last: Bool) -> Context {
  Field.point_count.context(2 * Int(previous is none) + Int(is_last))
}

// A size of 0 means that the run goes on to the last point of its source, as many do.
fn put_run<S: Sink>(edit sink: S, source: [Contour], number: Size, previous: Run?, run: Run) {
  trace = run.trace
  if source.size > 1 { put_size(edit sink, contour_context(number), trace.contour) }
  sink.symbol(direction_context(previous), Int(trace.is_backward))

  contour = source[trace.contour]
  (expected, context) = expected_point(contour, previous, run.start, trace)
  put_size(edit sink, context, (trace.point - expected).floor_mod(contour.size))
  reaches_end = run.size == contour.size - 1 - trace.point
  put_size(edit sink, size_context(run.start, trace), if reaches_end { 0 } else { run.size })
}

fn read_run(
  edit reader: Reader,
  source: [Contour],
  number: Size,
  previous: Run?,
  slot: Size,
  start: Size,
) -> Run {
  source_number = if source.size > 1 { reader.size(contour_context(number)) } else { 0 }
  is_backward = reader.flag(direction_context(previous))
  var trace = Trace { letter: slot, contour: source_number, point: 0, is_backward }

  contour = source.get(trace.contour) else fail Damaged {}
  (expected, context) = expected_point(contour, previous, start, trace)
  trace.point = (expected + reader.size(context)) % contour.size
  code = reader.size(size_context(start, trace))
  size = if code == 0 { contour.size - 1 - trace.point } else { code }
  if not (0 < size <= contour.size) { fail Damaged {} }
  Run { start, size, trace }
}

fn contour_context(number: Size) -> Context { Field.run_contour.context(min(number, 3)) }

fn direction_context(previous: Run?) -> Context {
  Field.run_direction.context(
    if previous is some(run) { 1 + Int(run.trace.is_backward) } else { 0 }
  )
}

fn size_context(start: Size, trace: Trace) -> Context {
  Field.run_size.context(Int(start == 0 and trace.point == 0))
}

// Returns where a trace probably begins, without looking at its `point`, and the context for how
// far off that is. If a few points were redrawn, the run after them takes up the previous trace.
fn expected_point(source: Contour, previous: Run?, start: Size, trace: Trace) -> (Size, Context) {
  if previous is some(run) and run.trace == Trace { ..trace, point: run.trace.point } {
    (run.trace.advanced(source, start - run.start).point, Field.run_point.context(0))
  } else {
    (0, Field.run_point.context(1 + Int(start == 0)))
  }
}

// A contour that begins with a run probably starts where its source does.
fn expected_start(earlier: [Contour], traced: Point?) -> Point {
  traced else earlier.last().map(contour => contour[0]) else Point { x: 0, y: 0, on_curve: true }
}

fn put_start<S: Sink>(edit sink: S, earlier: [Contour], traced: Point?, start: Point) {
  step = expected_start(earlier, traced).step_to(start)
  sink.symbol(Field.start_kind.context(), Int(step.on_curve))
  put_signed(edit sink, Field.start_x.context(Int(traced is none)), step.dx)
  put_signed(edit sink, Field.start_y.context(Int(traced is none)), step.dy)
}

fn read_start(edit reader: Reader, earlier: [Contour], traced: Point?) -> Point {
  on_curve = reader.flag(Field.start_kind.context())
  dx = reader.signed(Field.start_x.context(Int(traced is none)))
  dy = reader.signed(Field.start_y.context(Int(traced is none)))
  expected_start(earlier, traced).after(Step { dx, dy, on_curve })
}
