// Makes the plans that ../planner makes.

import ../model { Model }
import ../need_lists { NeedLists }
import ../needs { MaxNeeds }
import ./finder { Finder, Match }
import ./flat { Outlines }
import ./prices { Prices, are_paying }
import ./proposer { Proposer }
import ./record_writer { Run }
import ./spelling { Spelling }

// A font's runs, in order. `starts` has where each letter's begin, and where the last one's end.
pub data FontPlan { runs: List<Run> = [], starts: List<u32> }

pub fn FontPlan.nothing_shared(letter_count: Size) -> FontPlan {
  FontPlan { starts: List.filled(letter_count + 1, 0) }
}

pub inline fn FontPlan.runs_of(self, letter: Size) -> [Run] {
  @runs[@starts[letter]..@starts[letter + 1]]
}

// Whether every letter's runs pay, at the model's odds.
pub spec fn FontPlan.pays(self, model: Model, outlines: Outlines, spellings: [Spelling]) -> Bool {
  every letter in 0..@starts.size - 1 {
    @starts[letter] <= @starts[letter + 1] <= @runs.size
      and are_paying(
        model,
        outlines,
        spellings,
        letter,
        @runs[@starts[letter]..@starts[letter + 1]],
      )
  }
}

// `plan` begins as an earlier attempt, which shows what letters are in demand as sources.
pub fn plan_font(
  outlines: Outlines,
  spellings: [Spelling],
  edit finder: Finder,
  model: Model,
  max_needs: MaxNeeds,
  edit plan: FontPlan,
) {
  require max_needs > 0

  claim if succeeds { plan.pays(model, outlines, spellings) }

  var points_lent = List.filled(outlines.letter_count(), u32(0))
  for run in plan.runs { points_lent[run.letter] += run.end - run.start }
  plan.runs.clear()
  plan.starts = [0]
  finder.clear()

  var prices = Prices.new(model, outlines, spellings), proposer = Proposer.new(outlines, max_needs)
  var needs = NeedLists.new(), matches = List<Match>(), shared = List<Run>(), sources = List<u32>()
  for letter, lent in points_lent {
    invariant plan.starts.size == letter + 1 and plan.starts[letter] == plan.runs.size
    invariant plan.pays(model, outlines, spellings)

    prices.turn_to(letter)
    finder.find(u32(letter), edit matches)
    proposer.propose(matches, prices, edit needs, lent, edit shared)
    prices.drop_unprofitable(edit shared, edit sources)

    finder.add(u32(letter), shared)
    for source in sources { needs.add_source(source) }
    needs.end_letter()
    spec earlier = plan
    plan.runs.extend(shared)
    plan.starts.push(u32(plan.runs.size))
    proof one_more_pays(earlier, plan, shared, model, outlines, spellings)
  }
}

proof fn one_more_pays(
  earlier: FontPlan,
  plan: FontPlan,
  shared: [Run],
  model: Model,
  outlines: Outlines,
  spellings: [Spelling],
) {
  require earlier.pays(model, outlines, spellings),
    earlier.starts.last() is some(end) and end == earlier.runs.size
  require are_paying(model, outlines, spellings, earlier.starts.size - 1, shared)
  require plan.runs == earlier.runs + shared, earlier.starts.is_prefix_of(plan.starts)
  require plan.starts.size == earlier.starts.size + 1,
    plan.starts[earlier.starts.size] == plan.runs.size

  claim plan.pays(model, outlines, spellings)

  prove every letter in 0..earlier.starts.size - 1 {
    plan.runs[earlier.starts[letter]..earlier.starts[letter + 1]]
      == earlier.runs[earlier.starts[letter]..earlier.starts[letter + 1]]
  }

  prove plan.runs[earlier.runs.size..plan.runs.size] == shared
}
