// Runs: stretches of a contour that repeat part of an earlier letter.

import ./outline { Contour, Step }

// A way around one contour of an earlier letter, from one of its points. It may pass that contour's
// starting point, since a stroke doesn't care where the font's designer happened to begin.
pub data Trace { letter: Size, contour: Size, point: Size, is_backward: Bool }

// The `size` steps from a contour's point `start` are the first steps of the trace.
pub data Run { start: Size, size: Size, trace: Trace }

// The runs that a letter shares. Each contour has a list, which is in order and has no overlaps.
pub type Plan = List<List<Run>>

pub fn Run.end(self) -> Size { @start + @size }

// Returns the trace after that many steps around its contour. The number may be negative.
pub fn Trace.advanced(self, source: Contour, steps: Int) -> Trace {
  point = if @is_backward { @point - steps } else { @point + steps }

  // The test saves a division on nearly every step.
  Trace {
    ..self,
    point: if 0 <= point < source.size { point } else { point.floor_mod(source.size) },
  }
}

pub fn Trace.take_step(edit self, source: Contour) -> Step {
  from = source[@point]
  self = @advanced(source, 1)
  from.step_to(source[@point])
}

pub fn nothing_shared(contours: [Contour]) -> Plan { List.filled(contours.size, List<Run>()) }

// Returns the letters that a plan takes runs from, latest first.
pub fn sources_of(plan: Plan) -> List<Size> {
  var sources = List<Size>()
  for contour_runs in plan {
    for run in contour_runs { sources.push_unique(run.trace.letter) }
  }

  sources.sort_by(letter => -letter)
  sources
}
