import random
import ./samples { shifted }
import ./symbols

type FewNeeds = u8 where it <= 4

fn record_cost(letters: [Letter], index: Size, plan: Plan, model: Model) -> Int {
  symbols.measure(model, (edit meter) => record.put_record(edit meter, letters, index, plan))
}

// The packer judges a run by the links beside it. This prices the whole record again without it.
test "every shared run makes its letter's record cheaper" (seed: u64, max_needs: FewNeeds) {
  letters = samples.collage(seed, 20)
  draft = shared_draft(letters, unshared_draft(letters), max_needs)
  for index, plan in draft.plans {
    cost = record_cost(letters, index, plan, draft.model)
    for contour, shared in plan {
      for position in 0..shared.size {
        var without_run = copy plan
        without_run[contour].remove(position)
        expect cost < record_cost(letters, index, without_run, draft.model)
      }
    }
  }
}

test "no letter depends on more than the set number, however indirectly" (
  seed: u64,
  max_needs: FewNeeds,
) {
  letters = samples.collage(seed, 20)
  var dependencies = List<Set<Size>>()
  for plan in shared_draft(letters, unshared_draft(letters), max_needs).plans {
    var own = Set<Size>()
    for run in plan.join([]) {
      own.add(run.trace.letter)
      own.add_all(dependencies[run.trace.letter])
    }

    expect own.size <= max_needs
    dependencies.push(own)
  }
}

test "sharing never makes even a tiny font larger" (seed: u64) {
  letters = samples.collage(seed, 3)
  expect pack(letters, 8).size <= pack(letters, 0).size
}

test "an alternate made of two known strokes takes a few bytes, if it may need both" {
  var rng = random.new(1)
  (body, flourish) = (samples.stroke(edit rng, 60), samples.stroke(edit rng, 40))
  alternate = body + shifted(flourish.reversed(), 300, -200)
  letters = samples.named([[body], [flourish], [alternate]])

  file = pack(letters, 2)
  font = Font.open(file)
  expect font.needs_of(2) == [0, 1]
  expect font.records[0].size > 150 and font.records[2].size < 20

  // With room for one, it takes the longer stroke.
  limited = pack(letters, 1)
  expect Font.open(limited).needs_of(2) == [0]
}

test "the check before writing notices a moved starting point, and another limit" {
  var rng = random.new(1)
  points = samples.stroke(edit rng, 6)
  file = pack(samples.named([[points]]), 2)
  expect not unpacks_to(file, samples.named([[points[3..] + points[..3]]]), 2)
  expect not unpacks_to(file, samples.named([[points]]), 1)
}
