import ../model { Model }
import ../outline { Letter }
import ../planner
import ../runs
import ../samples
import ./fonts

fn compare_with_plain(letters: [Letter]) {
  unshared = letters.map(letter => runs.nothing_shared(letter.contours))
  outlines = fonts.flattened(letters)
  numbered = seeds.seeds_of(outlines)
  var finder = Finder.new(outlines, numbered), index = search.Index.new()
  for letter, plan in planner.plan_font(letters, Model.even(), 2, unshared) {
    var found = List<Match>(), expected = copy unshared[letter]
    finder.find(u32(letter), edit found)
    for plain in index.matches(letters, letter) { expected[plain.contour].push(plain.run) }
    found_runs = found.map(whole => {
      contour = outlines.contour_starts.count(start => start <= whole.start) - 1
      whole.run(outlines, u32(contour), whole.start, whole.end)
    })

    expect found_runs == fonts.flat_runs(outlines, letter, expected)

    finder.add(u32(letter), fonts.flat_runs(outlines, letter, plan))
    index.add(letters, letter, plan)
  }
}

test "the matches are the plain search's, in its order" (seed: u64) {
  compare_with_plain(fonts.any_font(seed, 20))
}

test "so are those of long, regular strokes" (seed: u64) {
  letters = samples.borders(seed, 400)
  compare_with_plain(letters + letters)
}
