// Places lines of letters, and finds the box around them. As in outlines, y goes up.

import ./outline { Contour, Letter }

pub type Align = left | center | right
pub const default_line_height = 1200
pub data Style { align: Align = :left, line_height: u16 = default_line_height }

pub data NoWidth { name: Text }
pub data BoxTooLarge {}

pub data Placed { letter: Size, x: Int, y: Int }
pub data Baseline { start: Int, end: Int, y: Int }
pub data Layout { placed: List<Placed> = [], baselines: List<Baseline> = [] }

// Each line is a list of positions in `letters`.
pub fn lay_out(letters: [Letter], lines: [List<Size>], style: Style) -> Layout {
  widths = letters.map(letter => Int(letter.metrics.width else fail NoWidth { name: letter.name }))
  var layout = Layout {}
  for number, line in lines {
    (start, y) =
      (style.align.start_of(line.sum(letter => widths[letter])), -number * style.line_height)
    var pen = start
    for letter in line {
      layout.placed.push(Placed { letter, x: pen, y })
      pen += widths[letter]
    }

    layout.baselines.push(Baseline { start, end: pen, y })
  }

  layout
}

fn Align.start_of(self, line_width: Size) -> Int {
  match self {
    :left => 0
    :center => -(line_width / 2)
    :right => -line_width
  }
}

// In SVG's own terms, where y goes down.
pub data ViewBox { x: Int, y: Int, width: Int, height: Int }

pub spec fn ViewBox.shows(self, x: Int, y: Int) -> Bool {
  @x <= x <= @x + @width and @y <= -y <= @y + @height
}

// Whether all of a round dot is in view. It's worked out in half units, so nothing is rounded.
pub spec fn ViewBox.shows_dot(self, x: Int, y: Int, diameter: Int) -> Bool {
  2 * @x + diameter <= 2 * x <= 2 * (@x + @width) - diameter
    and 2 * @y + diameter <= -2 * y <= 2 * (@y + @height) - diameter
}

// Whether the pen's whole tip is in view at every point of every letter, wherever that's placed.
pub spec fn ViewBox.cuts_nothing(
  self,
  letters: [Letter],
  placed: [Placed],
  stroke_width: u16,
) -> Bool {
  every place in placed {
    place.letter < letters.size and every contour in letters[place.letter].contours {
      every point in contour {
        @shows_dot(place.x + point.x, place.y + point.y, stroke_width)
      }
    }
  }
}

// The letters' contours are traced with a round pen that's `stroke_width` wide. Baselines aren't.
pub fn Layout.view_box(self, letters: [Letter], stroke_width: u16 = 0) -> ViewBox {
  claim if succeeds { result.cuts_nothing(letters, @placed, stroke_width) }
  claim if succeeds {
    every line in @baselines {
      result.shows(line.start, line.y) and result.shows(line.end, line.y)
    }
  }

  // However it's aligned, the first baseline passes through 0,0.
  var bounds = Bounds.at(0, 0)
  for count, line in @baselines {
    invariant every done in @baselines[..count] { bounds.holds_baseline(done) }

    bounds = bounds.joined(Bounds.at(line.start, line.y)).joined(Bounds.at(line.end, line.y))
  }

  // A curve stays among its points, and its ink reaches half the pen's width beyond it.
  reach = Int(stroke_width).ceil_div(2)
  own_bounds = letters.map(bounds_of)
  for count, place in @placed {
    invariant every line in @baselines { bounds.holds_baseline(line) }
    invariant every done in @placed[..count] {
      done.letter < letters.size
        and bounds.holds_all(letters[done.letter].contours, done.x, done.y, reach)
    }

    if own_bounds[place.letter] is some(own) {
      bounds = bounds.joined(own.shifted(place.x, place.y).grown(reach))
    }
  }

  ViewBox {
    x: fitted(bounds.left),
    y: fitted(-bounds.top),
    width: fitted(bounds.right - bounds.left),
    height: fitted(bounds.top - bounds.bottom),
  }
}

fn fitted(number: i128) -> Int { Int.of(number) else fail BoxTooLarge {} }

// A point may leave 64 bits once it's placed.
data Bounds { left: i128, right: i128, bottom: i128, top: i128 }

spec fn Bounds.holds(self, x: Int, y: Int) -> Bool { @left <= x <= @right and @bottom <= y <= @top }

spec fn Bounds.holds_baseline(self, line: Baseline) -> Bool {
  @holds(line.start, line.y) and @holds(line.end, line.y)
}

spec fn Bounds.holds_all(self, contours: [Contour], x: Int, y: Int, margin: Int) -> Bool {
  every contour in contours {
    every point in contour {
      @holds(x + point.x - margin, y + point.y - margin)
        and @holds(x + point.x + margin, y + point.y + margin)
    }
  }
}

fn Bounds.at(x: Int, y: Int) -> Bounds { Bounds { left: x, right: x, bottom: y, top: y } }

fn Bounds.joined(self, other: Bounds) -> Bounds {
  Bounds {
    left: min(@left, other.left),
    right: max(@right, other.right),
    bottom: min(@bottom, other.bottom),
    top: max(@top, other.top),
  }
}

fn Bounds.shifted(self, x: Int, y: Int) -> Bounds {
  Bounds { left: @left + x, right: @right + x, bottom: @bottom + y, top: @top + y }
}

fn Bounds.grown(self, margin: Int) -> Bounds {
  Bounds {
    left: @left - margin,
    right: @right + margin,
    bottom: @bottom - margin,
    top: @top + margin,
  }
}

fn bounds_of(letter: Letter) -> Bounds? {
  claim if result is some(bounds) {
    bounds.holds_all(letter.contours, 0, 0, 0)
  } else {
    letter.contours.is_empty()
  }

  first = (try letter.contours.first())[0]
  var bounds = Bounds.at(first.x, first.y)
  for contour in letter.contours {
    for point in contour { bounds = bounds.joined(Bounds.at(point.x, point.y)) }
  }

  bounds
}
