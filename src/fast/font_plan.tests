import ../model { Tally }
import ../planner
import ../record
import ../runs as plain_runs
import ./fonts
import ./seeds

type FewNeeds = u8 where 1 <= it <= 9

test "round after round, the runs are the plain planner's" (seed: u64, max_needs: FewNeeds) {
  letters = fonts.any_font(seed, 30)
  outlines = fonts.flattened(letters)
  (spellings, numbered) = (spelling.spellings_of(outlines), seeds.seeds_of(outlines))
  var finder = Finder.new(outlines, numbered), plan_so_far = FontPlan.nothing_shared(letters.size)
  var plans = letters.map(letter => plain_runs.nothing_shared(letter.contours))
  for _ in 0..2 {
    var tally = Tally.new(), expected = List<Run>()
    for letter, plan in plans { record.put_record(edit tally, letters, letter, plan) }
    model = tally.model()
    plans = planner.plan_font(letters, model, max_needs, plans)
    for letter, plan in plans { expected.append(fonts.flat_runs(outlines, letter, plan)) }

    plan_font(outlines, spellings, edit finder, model, max_needs, edit plan_so_far)
    expect plan_so_far.runs == expected
    for letter, plan in plans {
      expect plan_so_far.runs_of(letter) == fonts.flat_runs(outlines, letter, plan)
    }
  }
}
