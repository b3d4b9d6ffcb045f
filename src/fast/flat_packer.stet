// Packs a flat font into the file that ../packer would write.

import ../font_file
import ../model { Model, Tally }
import ../needs { MaxNeeds }
import ../odds { bit }
import ../packer
import ../size_limit { no_limit }
import ./finder { Finder }
import ./flat { FlatFont, Outlines }
import ./font_plan { FontPlan, plan_font }
import ./prices { are_paying }
import ./record_writer { Record, Run, list_sources, put_points, sources_of }
import ./seeds { Seeds, seeds_of }
import ./spelling { PartCounts, PartPrices, Spelling, spellings_of }
import ./unpacker
import ./writer { Writer }

pub fn pack(font: FlatFont, max_needs: MaxNeeds) -> List<u8> {
  require font.is_well_formed()

  claim if succeeds { unpacks_to(result, font, max_needs) }
  tested claim if succeeds { result == packer.pack(font.plain_letters(), max_needs) }

  file = smaller_file(font, max_needs)
  if not unpacks_to(file, font, max_needs) {
    panic("the packed font doesn't unpack to the same outlines")
  }

  file
}

fn smaller_file(font: FlatFont, max_needs: MaxNeeds) -> List<u8> {
  // The seeds come first, so that their hash table is gone before the spellings take up memory.
  seeds = if max_needs > 0 { some(seeds_of(font.outlines)) } else { none }
  spelled = Spelled { font, max_needs, spellings: spellings_of(font.outlines) }
  unshared = FontPlan.nothing_shared(font.outlines.letter_count())
  (unshared_model, parts) = spelled.learn(unshared)
  numbered = take seeds else return spelled.file(unshared_model, unshared)

  (model, plan) = spelled.share(numbered, unshared_model)
  shared_file = spelled.file(model, plan)
  if shared_file.size < least_size(font.outlines, unshared_model, parts) { return shared_file }
  unshared_file = spelled.file(unshared_model, unshared)
  if shared_file.size < unshared_file.size { shared_file } else { unshared_file }
}

// Returns a size that records with these parts can't be under, which usually saves writing them.
// Rounding adds less than 2 to a point's price, and a record leaves off at most its last four
// bytes.
fn least_size(outlines: Outlines, model: Model, parts: PartCounts) -> Int {
  cost = PartPrices.new(model).total(parts) - 2 * outlines.dots.size
  cost / (8 * bit) - 4 * outlines.letter_count()
}

type Spelled { font: read FlatFont, max_needs: MaxNeeds, spellings: List<Spelling> }

// Returns runs, and the model by whose odds they were judged.
fn Spelled.share(self, take seeds: Seeds, take model: Model) -> (Model, FontPlan) {
  claim if succeeds { result.1.pays(result.0, @font.outlines, @spellings) }

  var finder = Finder.new(@font.outlines, seeds)
  var plan = FontPlan.nothing_shared(@font.outlines.letter_count())
  for round in 0..packer.rounds {
    invariant plan.pays(model, @font.outlines, @spellings)

    if round > 0 { model = @learn(plan).0 }
    plan_font(@font.outlines, @spellings, edit finder, model, @max_needs, edit plan)
  }

  (model, plan)
}

// Returns the model for these runs, and the counts of the points that they leave to be spelled.
fn Spelled.learn(self, plan: FontPlan) -> (Model, PartCounts) {
  var tally = Tally.new(), parts = PartCounts {}, sources = List<u32>()
  for letter in 0..@font.outlines.letter_count() {
    list_sources(plan.runs_of(letter), edit sources)
    record = Record { outlines: @font.outlines, letter, sources }
    record.put(
      edit tally,
      plan.runs_of(letter),
      (edit _, _, from, end) => parts.add(@spellings[from..end]),
    )
  }

  parts.add_to(edit tally)
  (tally.model(), parts)
}

fn Spelled.file(self, model: Model, plan: FontPlan) -> List<u8> {
  proved require plan.pays(model, @font.outlines, @spellings)

  var output = Writer.new(model), sizes = List<Size>(), sources = List<u32>()
  for letter in 0..@font.outlines.letter_count() {
    invariant identical(output.model, model)

    list_sources(plan.runs_of(letter), edit sources)
    sizes.push(@write_record(edit output, letter, plan.runs_of(letter), sources))
  }

  font_file.assemble(@font.names, sizes, output.bytes, model, @max_needs)
}

// Returns the record's size.
fn Spelled.write_record(
  self,
  edit output: Writer,
  letter: Size,
  runs: [Run],
  sources: [u32],
) -> Size {
  // A run is only written if it pays, at the odds that it's written with.
  proved require are_paying(output.model, @font.outlines, @spellings, letter, runs)
    and sources == sources_of(runs)

  start = output.bytes.size
  record = Record { outlines: @font.outlines, letter, sources }
  record.put(edit output, runs, (edit sink, first, from, end) => {
    put_points(edit sink, @font.outlines.dots, @spellings, first, from, end)
  })

  output.end_message()
  output.bytes.size - start
}

fn unpacks_to(file: [u8], font: FlatFont, max_needs: MaxNeeds) -> Bool {
  unpacked = unpacker.unpack_bytes(file, [], no_limit) catch _ {
    return packer.unpacks_to(file, font.plain_letters(), max_needs)
  }

  file[font_file.magic.size] == max_needs and unpacked.is_same_as(font)
}
