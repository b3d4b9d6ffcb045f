import random
import ../runs
import ../savings
import ../search
import ./fonts

test "the runs that are kept are those that the plain code keeps" (seed: u64) {
  letters = fonts.any_font(seed, 20)
  outlines = fonts.flattened(letters)
  spellings = spelling.spellings_of(outlines)
  model = Model.even()
  var rng = random.new(seed)
  var index = search.Index.new()
  var prices = Prices.new(model, outlines, spellings)
  for letter in 0..letters.size {
    var plan = runs.nothing_shared(letters[letter].contours)
    for found in index.matches(letters, letter) {
      is_free = found.run.start >= (plan[found.contour].last()?.end() else 0)
      if is_free and rng.chance(0.5) { plan[found.contour].push(found.run) }
    }

    var shared = fonts.flat_runs(outlines, letter, plan), sources = List<u32>()
    prices.turn_to(letter)
    prices.drop_unprofitable(edit shared, edit sources)
    savings.Prices.new(model, letters, letter).drop_unprofitable(edit plan)
    expect shared == fonts.flat_runs(outlines, letter, plan)
    expect sources == runs.sources_of(plan).map(source => u32(source))
    index.add(letters, letter, plan)
  }
}
