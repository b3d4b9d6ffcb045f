// A record is one letter's outlines, as a message of its own. It has the number of contours, and
// then for each its starting point, how many points follow, and those points.

import ./fields { Field, Sink, put_signed, put_size }
import ./outline { Contour, Point, Step }
import ./points { put_point, read_point }
import ./symbols { Reader }

pub fn put_record<S: Sink>(edit sink: S, contours: [Contour]) {
  put_size(edit sink, Field.contour_count.context(), contours.size)
  for index, contour in contours {
    put_start(edit sink, expected_start(contours[..index]), contour[0])
    put_size(edit sink, Field.point_count.context(), contour.size - 1)
    for at in 1..contour.size { put_point(edit sink, contour[..at], contour[at]) }
  }
}

pub fn read_contours(edit reader: Reader) -> List<Contour> {
  var contours = List<Contour>()
  for _ in 0..reader.size(Field.contour_count.context()) {
    var contour: List<Point> = [read_start(edit reader, expected_start(contours))]
    for _ in 0..reader.size(Field.point_count.context()) {
      contour.push(read_point(edit reader, contour))
    }

    contours.push(contour)
  }

  contours
}

fn expected_start(earlier: [Contour]) -> Point {
  if earlier.last() is some(contour) { contour[0] } else { Point { x: 0, y: 0, on_curve: true } }
}

fn put_start<S: Sink>(edit sink: S, expected: Point, start: Point) {
  step = expected.step_to(start)
  sink.symbol(Field.start_kind.context(), Int(step.on_curve))
  put_signed(edit sink, Field.start_x.context(), step.dx)
  put_signed(edit sink, Field.start_y.context(), step.dy)
}

fn read_start(edit reader: Reader, expected: Point) -> Point {
  on_curve = reader.flag(Field.start_kind.context())
  dx = reader.signed(Field.start_x.context())
  dy = reader.signed(Field.start_y.context())
  expected.after(Step { dx, dy, on_curve })
}
