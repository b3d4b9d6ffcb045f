import random
import ./samples { shifted }

// Returns the last letter's matches.
fn matches_in(letters: [Letter]) -> List<Match> {
  var index = Index.new()
  for letter in 0..letters.size - 1 {
    index.add(letters, letter, runs.nothing_shared(letters[letter].contours))
  }

  index.matches(letters, letters.size - 1)
}

fn runs_between(source: Contour, contour: Contour) -> List<Run> {
  matches_in(samples.named([[source], [contour]])).map(found => found.run)
}

test "a stroke is found once, whether it's shifted, backward or astride the starting point" {
  var rng = random.new(1)
  (source, other) = (samples.stroke(edit rng, 12), samples.stroke(edit rng, 3))
  trace = Trace { letter: 0, contour: 0, point: 2, is_backward: false }

  expect runs_between(source, other + shifted(source[2..9], 50, -7))
    == [Run { start: 3, size: 6, trace }]
  expect runs_between(source, source[2..9].reversed() + other)
    == [Run { start: 0, size: 6, trace: Trace { ..trace, point: 8, is_backward: true } }]
  expect runs_between(source, source[2..] + source[..2]) == [Run { start: 0, size: 11, trace }]
  expect runs_between(source, other) == []
}

test "a long zigzag is one match" {
  zigzag = List.filled_by(1000, index => Point { x: 5 * index, y: 9 * (index % 2), on_curve: true })
  found = runs_between(zigzag, zigzag)
  expect found.any(run => run.size == 999) and found.size < 10
}

// Finding a match, and weighing it later, take time in proportion to its size.
test "however a regular stroke recurs, it's found without going over it for each tooth" (
  seed: u64,
) {
  size = 2000
  sizes = matches_in(samples.borders(seed, size)).map(found => found.run.size)
  expect sizes.sum() <= 150 * size
  expect sizes.any(found => found >= size * 95 / 100)
}

test "every match has its source's points, all shifted alike" (seed: u64) {
  letters = samples.collage(seed, 8)
  for Match { contour, run } in matches_in(letters) {
    source = letters[run.trace.letter].contours[run.trace.contour]
    direction = if run.trace.is_backward { -1 } else { 1 }
    traced = List.filled_by(
      run.size + 1,
      step => source[(run.trace.point + direction * step).floor_mod(source.size)],
    )
    own = letters[7].contours[contour][run.start..=run.end()]

    // The run only leads away from its first point, so that may be of either kind.
    expect own[1..] == shifted(traced[1..], own[0].x - traced[0].x, own[0].y - traced[0].y)
  }
}

// Whether the two steps between these three points occur anywhere around the source, either way.
fn recurs(three: [Point], source: Contour) -> Bool {
  for from, first in source {
    for direction in [1, -1] {
      rest = [1, 2].map(step => source[(from + direction * step).floor_mod(source.size)])
      if shifted(rest, three[0].x - first.x, three[0].y - first.y) == three[1..] { return true }
    }
  }

  false
}

fn compare_with_plain_search(letters: [Letter]) {
  matches = matches_in(letters)
  for number, contour in letters[1].contours {
    for at in 1..contour.size - 1 {
      is_covered =
        matches.any(found => found.contour == number and found.run.start < at < found.run.end())
      expect is_covered
        == letters[0].contours.any(source => recurs(contour[at - 1..=at + 1], source))
    }
  }
}

test "the matches cover just what a plain search of everything finds" (seed: u64) {
  compare_with_plain_search(samples.collage(seed, 2))
}

test "a contour that goes around its source twice is matched from its first shared step" {
  compare_with_plain_search(samples.collage(18302, 2))
}
