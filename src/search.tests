import random
import ./samples { shifted }

// Returns the last letter's matches.
fn matches_in(letters: [Letter]) -> List<Match> {
  var index = Index.new()
  for letter in 0..letters.size - 1 {
    index.add(letters, letter, runs.nothing_shared(letters[letter].contours))
  }

  index.matches(letters, letters.size - 1)
}

fn runs_between(source: Contour, contour: Contour) -> List<Run> {
  matches_in(samples.named([[source], [contour]])).map(found => found.run)
}

test "a stroke is found once, whether it's shifted, backward or astride the starting point" {
  var rng = random.new(1)
  (source, other) = (samples.stroke(edit rng, 12), samples.stroke(edit rng, 3))
  trace = Trace { letter: 0, contour: 0, point: 2, is_backward: false }

  expect runs_between(source, other + shifted(source[2..9], 50, -7))
    == [Run { start: 3, size: 6, trace }]
  expect runs_between(source, source[2..9].reversed() + other)
    == [Run { start: 0, size: 6, trace: Trace { ..trace, point: 8, is_backward: true } }]
  expect runs_between(source, source[2..] + source[..2]) == [Run { start: 0, size: 11, trace }]
  expect runs_between(source, other) == []
}

test "a long zigzag is one match" {
  zigzag = List.filled_by(1000, index => Point { x: 5 * index, y: 9 * (index % 2), on_curve: true })
  found = runs_between(zigzag, zigzag)
  expect found.any(run => run.size == 999) and found.size < 10
}

test "every match has its source's points, all shifted alike" (seed: u64) {
  letters = samples.collage(seed, 8)
  for Match { contour, run } in matches_in(letters) {
    source = letters[run.trace.letter].contours[run.trace.contour]
    direction = if run.trace.is_backward { -1 } else { 1 }
    traced = List.filled_by(
      run.size + 1,
      step => source[(run.trace.point + direction * step).floor_mod(source.size)],
    )
    own = letters[7].contours[contour][run.start..=run.end()]

    // The run only leads away from its first point, so that may be of either kind.
    expect own[1..] == shifted(traced[1..], own[0].x - traced[0].x, own[0].y - traced[0].y)
  }
}
