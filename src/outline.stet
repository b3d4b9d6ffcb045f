// Letters, their outlines, and the steps from one point of an outline to the next.

import ./metrics { Metrics }

// A point that isn't on the curve is a control point, of either a quadratic or a cubic segment.
pub data Point { x: Int, y: Int, on_curve: Bool }

// A closed loop, from its starting point. The last point leads back to the first.
pub type Contour = List<Point> where it.size > 0

pub type Name = Text where is_name(it)
pub data Letter { name: Name, contours: List<Contour>, metrics: Metrics = Metrics {} }

// In a quadratic typeface, an on-curve point is implied halfway between neighboring controls.
pub data Typeface { is_quadratic: Bool = false, letters: List<Letter> = [] }

pub fn Letter.point_count(self) -> Size { @contours.sum(contour => contour.size) }

// The move to a point from the one before it. A stroke has the same steps wherever it's placed.
pub data Step { dx: Int, dy: Int, on_curve: Bool }

// A name is one word, with no ASCII control characters.
pub fn is_name(text: Str) -> Bool {
  not text.is_empty() and text.bytes.all(byte => byte > ' ' and byte != 0x7f)
}

// Whether two letters have that name.
pub spec fn is_repeated<T: Exact>(names: [T], name: T) -> Bool {
  any later in 0..names.size {
    names[later] == name and any earlier in 0..later { names[earlier] == name }
  }
}

// Whether two letters have the same name. If any names are wanted, only those count.
pub fn has_repeat(names: [Name], wanted: [Text]) -> Bool {
  claim if wanted.is_empty() and not result { names.all_distinct(name => name) }
  claim if not result {
    every name in wanted { not is_repeated<Text>(names, name) }
  }

  var counted = Set<Str>(), seen = Set<Str>()
  for name in wanted { counted.put(name) }
  prove every name in wanted { counted.has(name) }
  for at, name in names {
    invariant every earlier in 0..at {
      if wanted.is_empty() or wanted.has(names[earlier]) { seen.has(names[earlier]) }
    }

    invariant every later in 0..at {
      if wanted.is_empty() or wanted.has(names[later]) {
        every earlier in 0..later { names[earlier] != names[later] }
      }
    }

    if (wanted.is_empty() or counted.has(name)) and not seen.put(name) { return true }
  }

  false
}

// Steps wrap around, so that there's one between any two points, however far apart they are.
pub fn Point.step_to(self, next: Point) -> Step {
  claim @after(result) == next

  Step { dx: next.x -% @x, dy: next.y -% @y, on_curve: next.on_curve }
}

pub fn Point.after(self, step: Step) -> Point {
  Point { x: @x +% step.dx, y: @y +% step.dy, on_curve: step.on_curve }
}
