import random
import ./outline { Point }
import ./runs { Trace }
import ./samples

// Returns the runs that are kept, of those proposed between two letters with the same contour.
fn kept_of(contour: Contour, proposed: List<Run>) -> List<Run> {
  (model, letters) = (Model.even(), samples.named([[contour], [contour]]))
  var plan: Plan = [proposed]
  Prices.new(model, letters, 1).drop_unprofitable(edit plan)
  plan[0]
}

fn run_at(start: Size, size: Size) -> Run {
  Run { start, size, trace: Trace { letter: 0, contour: 0, point: start, is_backward: false } }
}

test "a long run is kept, and one of a single step isn't" {
  var rng = random.new(1)
  expect kept_of(samples.stroke(edit rng, 60), [run_at(0, 20)]) == [run_at(0, 20)]
  expect kept_of(samples.stroke(edit rng, 60), [run_at(30, 1)]) == []
}

test "a run that only breaks even isn't shared" {
  // At even odds a symbol takes 5 bits, so each step of this line takes 10. Sharing all three takes
  // a link of five symbols and a source of two, which is 35 bits to save 30.
  var line = List.filled_by(4, x => Point { x, y: 0, on_curve: true })
  expect kept_of(line, [run_at(0, 3)]) == []

  line[3].x = 102  // This adds 5 plain bits, for a tie.
  expect kept_of(line, [run_at(0, 3)]) == []

  line[3].x = 202  // This adds one more.
  expect kept_of(line, [run_at(0, 3)]) == [run_at(0, 3)]
}
