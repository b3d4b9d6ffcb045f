// Packs a flat font into the file that ../packer would write.

import ../font_file
import ../model { Model, Tally }
import ../needs { MaxNeeds }
import ../odds { bit }
import ../packer
import ../size_limit { no_limit }
import ./finder { Finder }
import ./flat { FlatFont, Outlines }
import ./font_plan { plan_font }
import ./record_writer { Record, Run, list_sources, put_points }
import ./seeds { Seeds, seeds_of }
import ./spelling { PartCounts, PartPrices, Spelling, spellings_of }
import ./unpacker
import ./writer { Writer }

pub fn pack(font: FlatFont, max_needs: MaxNeeds) -> List<u8> {
  require font.is_well_formed()

  claim if succeeds { unpacks_to(result, font, max_needs) }
  tested claim if succeeds { result == packer.pack(font.plain_letters(), max_needs) }

  file = smaller_file(font, max_needs)
  if not unpacks_to(file, font, max_needs) {
    panic("the packed font doesn't unpack to the same outlines")
  }

  file
}

fn smaller_file(font: FlatFont, max_needs: MaxNeeds) -> List<u8> {
  // The seeds come first, so that their hash table is gone before the spellings take up memory.
  seeds = if max_needs > 0 { some(seeds_of(font.outlines)) } else { none }
  spelled = Spelled { font, max_needs, spellings: spellings_of(font.outlines) }
  (unshared_model, parts) = spelled.learn([])
  numbered = take seeds else return spelled.file(unshared_model, [])

  (model, runs) = spelled.share(numbered, unshared_model)
  shared_file = spelled.file(model, runs)
  if shared_file.size < least_size(font.outlines, unshared_model, parts) { return shared_file }
  unshared_file = spelled.file(unshared_model, [])
  if shared_file.size < unshared_file.size { shared_file } else { unshared_file }
}

// Returns a size that records with these parts can't be under, which usually saves writing them.
// Rounding adds less than 2 to a point's price, and a record leaves off at most its last four
// bytes.
fn least_size(outlines: Outlines, model: Model, parts: PartCounts) -> Int {
  cost = PartPrices.new(model).total(parts) - 2 * outlines.dots.size
  cost / (8 * bit) - 4 * outlines.letter_count()
}

type Spelled { font: read FlatFont, max_needs: MaxNeeds, spellings: List<Spelling> }

// Returns runs, and the model by whose odds they were judged.
fn Spelled.share(self, take seeds: Seeds, take model: Model) -> (Model, List<Run>) {
  var finder = Finder.new(@font.outlines, seeds), runs = List<Run>()
  for round in 0..packer.rounds {
    if round > 0 { model = @learn(runs).0 }
    plan_font(@font.outlines, @spellings, edit finder, model, @max_needs, edit runs)
  }

  (model, runs)
}

// Returns the model for these runs, and the counts of the points that they leave to be spelled.
fn Spelled.learn(self, runs: [Run]) -> (Model, PartCounts) {
  var tally = Tally.new(), parts = PartCounts {}
  each_record(@font.outlines, runs, (record, shared) => {
    record.put(edit tally, shared, (edit _, _, from, end) => parts.add(@spellings[from..end]))
  })

  parts.add_to(edit tally)
  (tally.model(), parts)
}

fn Spelled.file(self, model: Model, runs: [Run]) -> List<u8> {
  var output = Writer.new(model), sizes = List<Size>()
  each_record(@font.outlines, runs, (record, shared) => {
    start = output.bytes.size
    record.put(edit output, shared, (edit sink, first, from, end) => {
      put_points(edit sink, @font.outlines.dots, @spellings, first, from, end)
    })

    output.end_message()
    sizes.push(output.bytes.size - start)
  })

  font_file.assemble(@font.names, sizes, output.bytes, model, @max_needs)
}

fn each_record(outlines: Outlines, runs: [Run], visit: fn(Record, [Run])) {
  var end: Size = 0, sources = List<u32>()
  for letter in 0..outlines.letter_count() {
    start = end
    while end < runs.size and runs[end].contour < outlines.letter_starts[letter + 1] { end += 1 }
    list_sources(runs[start..end], edit sources)
    visit(Record { outlines, letter, sources }, runs[start..end])
  }
}

fn unpacks_to(file: [u8], font: FlatFont, max_needs: MaxNeeds) -> Bool {
  unpacked = unpacker.unpack_bytes(file, [], no_limit) catch _ {
    return packer.unpacks_to(file, font.plain_letters(), max_needs)
  }

  file[font_file.magic.size] == max_needs and unpacked.is_same_as(font)
}
