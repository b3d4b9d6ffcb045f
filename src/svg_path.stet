// A letter's contours as the data of an SVG path.

import ./outline { Contour, Letter, Point }

// The font isn't quadratic, and a contour has three controls in a row, or nothing but controls.
pub data Undrawable { name: Text }

pub fn path_of(letter: Letter, is_quadratic: Bool) -> Text {
  var pen = Pen { is_quadratic }
  for contour in letter.contours {
    if not pen.draw(contour) { fail Undrawable { name: letter.name } }
  }

  pen.text
}

// Returns the same loop, from its first on-curve point if it has one.
fn from_start(contour: Contour) -> Contour {
  start = contour.find_where(point => point.on_curve) else 0
  contour[start..] + contour[..start]
}

// For proofs, `written` has the points that have been put in the text, apart from implied ones.
type Pen { is_quadratic: Bool, text: Text = "", written: ProofOnly<List<Point>> = proof_only([]) }

// Returns false if the contour can't be drawn.
fn Pen.draw(edit self, contour: Contour) -> Bool {
  // Each point is written once, and in its own direction.
  spec start_at = contour.find_where(point => point.on_curve) else 0
  claim if result {
    @written == old @written + contour[start_at..] + contour[..start_at]
  }

  // A quadratic font can draw any contour.
  claim result or not @is_quadratic

  points = from_start(contour)
  (first, last) = (points[0], points[points.size - 1])
  if not (first.on_curve or @is_quadratic) { return false }

  start = if first.on_curve { "{first.x},{first.y}" } else { halfway(last, first) }
  @put(if first.on_curve { "M" } else { "M{start}Q" }, first)
  for at in 1..points.size {
    (previous, point, next) = (points[at - 1], points[at], points.get(at + 1) else first)
    if previous.on_curve {
      @put(
        if point.on_curve { "L" } else if next.on_curve or @is_quadratic { "Q" } else { "C" },
        point,
      )
    } else if @is_quadratic and not point.on_curve {
      @put(" {halfway(previous, point)}Q", point)
    } else if point.on_curve or next.on_curve {
      @put(" ", point)
    } else {
      return false
    }
  }

  @text.add(if last.on_curve { "Z" } else { " {start}Z" })
  true
}

fn Pen.put(edit self, lead: Str, point: Point) {
  @text.add("{lead}{point.x},{point.y}")
  @written = proof_only(@written + [point])
}

fn halfway(from: Point, to: Point) -> Text {
  "{half(i128(from.x) + to.x)},{half(i128(from.y) + to.y)}"
}

// The sign is written by itself, as -0.5 has none in its whole part.
fn half(number: i128) -> Text {
  sign = if number < 0 { "-" } else { "" }
  fraction = if number % 2 == 0 { "" } else { ".5" }
  "{sign}{number.abs() / 2}{fraction}"
}
