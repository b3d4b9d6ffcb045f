// The text of ./outline_text, for proofs.

import ./outline { Point }

pub spec fn point_text(point: Point) -> [u8] {
  pair = signed_decimal(point.x) + [','] + signed_decimal(point.y)
  if point.on_curve { pair } else { ['('] + pair + [')'] }
}

// Each point, with a space after it.
pub spec fn spaced_text(points: [Point]) -> [u8] {
  claim points.is_empty() or (result.size > 0 and result[result.size - 1] == ' ')

  last = points.last() else return []
  spaced_text(points[..points.size - 1]) + point_text(last) + [' ']
}

pub spec fn contour_text(points: [Point]) -> [u8] {
  if points.is_empty() { return [] }
  spaced = spaced_text(points)
  spaced[..spaced.size - 1] + ['\n']
}

pub spec fn letter_text(name: [u8], contours: [List<Point>]) -> [u8] {
  last = contours.last() else return "letter ".bytes + name + ['\n']
  letter_text(name, contours[..contours.size - 1]) + contour_text(last)
}

pub proof fn spaced_texts_join(first: [Point], second: [Point]) {
  claim spaced_text(first + second) == spaced_text(first) + spaced_text(second)

  if not second.is_empty() { spaced_texts_join(first, second[..second.size - 1]) }
}
