// Fonts for the other tests.

import ./outline { Contour, Letter }

pub fn named(outlines: [List<Contour>]) -> List<Letter> {
  List.filled_by(outlines.size, index => Letter { name: "a.{index}", contours: outlines[index] })
}
