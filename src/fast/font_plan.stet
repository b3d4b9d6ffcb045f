// Makes the plans that ../planner makes.

import ../model { Model }
import ../needs { MaxNeeds }
import ./finder { Finder, Match }
import ./flat { Outlines }
import ./need_lists { NeedLists }
import ./prices { Prices }
import ./proposer { Proposer }
import ./record_writer { Run }
import ./spelling { Spelling }

// `runs` has the whole font's, in order. Those of an earlier attempt show what letters are in
// demand as sources, and are replaced.
pub fn plan_font(
  outlines: Outlines,
  spellings: [Spelling],
  edit finder: Finder,
  model: Model,
  max_needs: MaxNeeds,
  edit runs: List<Run>,
) {
  require max_needs > 0

  var points_lent = List.filled(outlines.letter_count(), u32(0))
  for run in runs { points_lent[run.letter] += run.end - run.start }
  runs.clear()
  finder.clear()

  var prices = Prices.new(model, outlines, spellings), proposer = Proposer.new(outlines, max_needs)
  var needs = NeedLists.new(), matches = List<Match>(), shared = List<Run>(), sources = List<u32>()
  for letter, lent in points_lent {
    prices.turn_to(letter)
    finder.find(u32(letter), edit matches)
    proposer.propose(matches, prices, edit needs, lent, edit shared)
    prices.drop_unprofitable(edit shared, edit sources)

    finder.add(u32(letter), shared)
    for source in sources { needs.add_source(source) }
    needs.end_letter()
    runs.extend(shared)
  }
}
