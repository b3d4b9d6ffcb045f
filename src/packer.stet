// Packs letters into a font file.

import ./font_file { Font }
import ./model { Model, Tally }
import ./needs { MaxNeeds }
import ./outline { Letter }
import ./planner
import ./record
import ./runs { Plan }
import ./savings { is_paying }
import ./size_limit { no_limits }

// Which runs pay depends on the odds, and the odds depend on which runs are shared, so the two are
// worked out in turn.
pub const rounds = 3

// Runs, and the model by whose odds they were judged. A file has to keep the two together.
data Draft { model: Model, plans: List<Plan> }

spec fn Draft.pays(self, letters: [Letter]) -> Bool {
  every index, plan in @plans { is_paying(@model, letters, index, plan) }
}

fn Draft.file(self, letters: [Letter], max_needs: MaxNeeds, is_quadratic: Bool) -> List<u8> {
  // A run is only written if it pays, at the odds that it's written with.
  proved require @pays(letters)

  font_file.write(letters, @plans, @model, max_needs, is_quadratic)
}

pub fn pack(letters: [Letter], max_needs: MaxNeeds, is_quadratic: Bool = false) -> List<u8> {
  claim unpacks_to(result, letters, max_needs, is_quadratic)
  claim result.size <= unshared_draft(letters).file(letters, max_needs, is_quadratic).size

  unshared = unshared_draft(letters)
  unshared_file = unshared.file(letters, max_needs, is_quadratic)
  shared_file = shared_draft(letters, unshared, max_needs).file(letters, max_needs, is_quadratic)

  // In a tiny font, runs that each pay may not make up for the odds that they add to the model.
  file = if shared_file.size < unshared_file.size { shared_file } else { unshared_file }
  if not unpacks_to(file, letters, max_needs, is_quadratic) {
    panic("the packed font doesn't unpack to the same outlines")
  }

  file
}

fn unshared_draft(letters: [Letter]) -> Draft {
  claim result.pays(letters)

  plans = letters.map(letter => runs.nothing_shared(letter.contours))
  Draft { model: learn(letters, plans), plans }
}

fn shared_draft(letters: [Letter], take draft: Draft, max_needs: MaxNeeds) -> Draft {
  claim result.pays(letters)

  for round in 0..rounds {
    invariant round == 0 or draft.pays(letters)

    if round > 0 { draft.model = learn(letters, draft.plans) }
    draft.plans = planner.plan_font(letters, draft.model, max_needs, draft.plans)
  }

  draft
}

fn learn(letters: [Letter], plans: [Plan]) -> Model {
  var tally = Tally.new()
  for index, plan in plans { record.put_record(edit tally, letters, index, plan) }
  tally.model()
}

pub fn unpacks_to(
  file: [u8],
  letters: [Letter],
  max_needs: MaxNeeds,
  is_quadratic: Bool = false,
) -> Bool {
  font = Font.open(file, no_limits) catch _ { return false }
  unpacked = font.letters() catch _ { return false }
  font.max_needs == max_needs and font.table.is_quadratic == is_quadratic and unpacked == letters
}
