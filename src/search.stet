// Finds the stretches of a letter that recur in earlier letters, shifted or traced backward.
//
// Each pair of steps in an earlier letter is a seed, and is filed in an index. A new letter
// looks up its own seeds both ways round, and grows each hit in both directions.

import ./outline { Contour, Letter, Point, Step }
import ./runs { Plan, Run, Trace }

pub const seed_steps = 2

// A seed as common as a serif's corner is only looked for in its latest places.
pub const max_places_tried = 8

// Along a zigzag that's traced backward, each tooth's match grows all the way back and hardly at
// all ahead. So a match also skips a seed for each so many steps that it grew back, which keeps the
// work in proportion to the contour. The next match usually grows back over what was skipped.
pub const steps_per_skip = 64

// A run that one of a letter's contours could share.
pub data Match { contour: Size, run: Run }

// The steps from a point to its neighbors, and its kind. Theirs doesn't count.
data Seed { back: (Int, Int), ahead: (Int, Int), on_curve: Bool }

fn Seed.of(before: Point, middle: Point, after: Point) -> Seed {
  (back, ahead) = (middle.step_to(before), middle.step_to(after))
  Seed { back: (back.dx, back.dy), ahead: (ahead.dx, ahead.dy), on_curve: middle.on_curve }
}

// The middle point of a seed, and the place where that seed was filed before.
data Place { letter: Size, contour: Size, point: Size, earlier: Size? }

pub type Index { latest: Map<Seed, Size>, places: List<Place> }

pub fn Index.new() -> Index { Index { latest: Map(), places: [] } }

// Files a letter's seeds. Those inside a shared run are left out: they're filed under its source,
// which needs fewer letters.
pub fn Index.add(edit self, letters: [Letter], letter: Size, plan: Plan) {
  for number, contour in letters[letter].contours {
    var is_shared = List.filled(contour.size, false)
    for run in plan[number] {
      for point in run.start + 1..run.end() { is_shared[point] = true }
    }

    for point in 0..contour.size {
      if is_shared[point] { continue }
      before = contour[(point - 1).floor_mod(contour.size)]
      key = Seed.of(before, contour[point], contour[(point + 1) % contour.size])
      earlier = @latest.get(key)

      // A contour files each seed once. Otherwise a zigzag would crowd out every other place.
      if earlier is some(at) and @places[at].letter == letter and @places[at].contour == number {
        continue
      }

      @places.push(Place { letter, contour: number, point, earlier })
      @latest[key] = @places.size - 1
    }
  }
}

// Returns matches that can't be grown any further. They may overlap.
pub fn Index.matches(self, letters: [Letter], letter: Size) -> List<Match> {
  var found = List<Match>()
  for number, contour in letters[letter].contours {
    // A seed is skipped if a match in the same direction around the same source already covers it.
    // Otherwise a long run would be found once for each seed, and a zigzag once for each tooth.
    var matched_to = Map<Trace, Size>()
    for at in 1..contour.size - 1 {
      @each_trace(contour[at - 1..=at + 1], trace => {
        edit end = matched_to.get_or_insert(Trace { ..trace, point: 0 }, 0)
        if at < end { return }
        run = grow(contour, at, letters[trace.letter].contours[trace.contour], trace)
        end = max(run.end(), at + (at - run.start) / steps_per_skip)
        if run.size >= seed_steps { found.push(Match { contour: number, run }) }
      })
    }
  }

  found
}

// Visits the traces that pass through the seed, each from the seed's middle point.
fn Index.each_trace(self, seed: [Point], visit: fn(Trace)) {
  for is_backward in [false, true] {
    key = if is_backward {
      Seed.of(seed[2], seed[1], seed[0])
    } else {
      Seed.of(seed[0], seed[1], seed[2])
    }

    var next: Size? = @latest.get(key)
    for _ in 0..max_places_tried {
      Place { letter, contour, point, earlier } = @places[next else break]
      visit(Trace { letter, contour, point, is_backward })
      next = earlier
    }
  }
}

// Returns the longest run through point `at` that follows the trace, up to one lap of its source.
fn grow(contour: Contour, at: Size, source: Contour, trace: Trace) -> Run {
  var start = at, end = at, ahead = copy trace

  // One step of the lap is kept for the first half of the seed, which is behind `at`.
  while end + 1 < contour.size and end - at < source.size - 1 {
    if ahead.take_step(source) != contour[end].step_to(contour[end + 1]) { break }
    end += 1
  }

  while start > 0 and end - start < source.size {
    var behind = trace.advanced(source, start - 1 - at)
    if behind.take_step(source) != contour[start - 1].step_to(contour[start]) { break }
    start -= 1
  }

  Run { start, size: end - start, trace: trace.advanced(source, start - at) }
}
