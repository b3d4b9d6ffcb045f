// Packs a flat font into the file that ../packer would write.

import ../font_file
import ../metrics_table
import ../model { Model, Tally }
import ../needs { MaxNeeds }
import ../packer
import ../size_limit { no_limits }
import ./finder { Finder }
import ./flat { FlatFont, Outlines }
import ./font_plan { FontPlan, plan_font }
import ./prices { are_paying }
import ./record_writer { Record, Run, list_sources, put_points, sources_of }
import ./seeds { Seeds, seeds_of }
import ./spelling { PartCounts, Spelling, spellings_of }
import ./unpacker
import ./writer { Writer }

pub fn pack(font: FlatFont, max_needs: MaxNeeds) -> List<u8> {
  require font.is_well_formed()

  claim if succeeds { unpacks_to(result, font, max_needs) }

  // Sharing never makes the file larger.
  claim if succeeds and max_needs == 0 { unshared_file(font, 0) == result }
  claim if succeeds and unshared_file(font, max_needs) is some(unshared) {
    result.size <= unshared.size
  }

  tested claim if succeeds {
    result == packer.pack(font.plain_letters(), max_needs, font.is_quadratic)
  }

  file = smaller_file(font, max_needs)
  if not unpacks_to(file, font, max_needs) {
    panic("the packed font doesn't unpack to the same outlines")
  }

  file
}

// The file that shares nothing, for claims. To a proof, it's none if the code wouldn't return.
fn unshared_file(font: FlatFont, max_needs: MaxNeeds) -> List<u8>? {
  spelled = Spelled { font, max_needs, spellings: spellings_of(font.outlines) }
  spelled.unshared_file(spelled.unshared_model())
}

fn smaller_file(font: FlatFont, max_needs: MaxNeeds) -> List<u8> {
  claim if succeeds and max_needs == 0 { unshared_file(font, 0) == result }
  claim if succeeds and unshared_file(font, max_needs) is some(unshared) {
    result.size <= unshared.size
  }

  // The seeds come first, so that their hash table is gone before the spellings take up memory.
  seeds = if max_needs > 0 { some(seeds_of(font.outlines)) } else { none }
  spelled = Spelled { font, max_needs, spellings: spellings_of(font.outlines) }
  unshared_model = spelled.unshared_model()
  numbered = take seeds else return spelled.unshared_file(unshared_model)

  (model, plan) = spelled.share(numbered, unshared_model)
  shared_file = spelled.file(model, plan)
  if spelled.unshared_exceeds(unshared_model, shared_file.size) { return shared_file }
  unshared = spelled.unshared_file(unshared_model)
  if shared_file.size < unshared.size { shared_file } else { unshared }
}

type Spelled { font: read FlatFont, max_needs: MaxNeeds, spellings: List<Spelling> }

// Returns runs, and the model by whose odds they were judged.
fn Spelled.share(self, take seeds: Seeds, take model: Model) -> (Model, FontPlan) {
  claim if succeeds { result.1.pays(result.0, @font.outlines, @spellings) }

  var finder = Finder.new(@font.outlines, seeds)
  var plan = FontPlan.nothing_shared(@font.outlines.letter_count())
  for round in 0..packer.rounds {
    if round > 0 { model = @learn(plan) }
    plan_font(@font.outlines, @spellings, edit finder, model, @max_needs, edit plan)
  }

  (model, plan)
}

fn Spelled.unshared_model(self) -> Model {
  @learn(FontPlan.nothing_shared(@font.outlines.letter_count()))
}

fn Spelled.learn(self, plan: FontPlan) -> Model {
  var tally = Tally.new(), parts = PartCounts {}, sources = List<u32>()
  for letter in 0..@font.outlines.letter_count() {
    list_sources(plan.runs_of(letter), edit sources)
    record = Record { outlines: @font.outlines, letter, sources }
    record.put(
      edit tally,
      plan.runs_of(letter),
      (edit _, _, from, end) => parts.add(@spellings[from..end]),
    )
  }

  parts.add_to(edit tally)
  tally.model()
}

fn Spelled.file(self, model: Model, plan: FontPlan) -> List<u8> {
  proved require plan.pays(model, @font.outlines, @spellings)

  var output = Writer.new(model), sizes = List<Size>(), sources = List<u32>()
  for letter in 0..@font.outlines.letter_count() {
    list_sources(plan.runs_of(letter), edit sources)
    sizes.push(@write_record(edit output, letter, plan.runs_of(letter), sources))
  }

  @assemble(sizes, output.bytes, model)
}

fn Spelled.assemble(self, sizes: [Size], records: [u8], model: Model) -> List<u8> {
  table = metrics_table.encode(@font.metrics, @font.is_quadratic)
  font_file.assemble(@font.names, sizes, records, model, @max_needs, table)
}

fn Spelled.unshared_file(self, model: Model) -> List<u8> {
  claim @unshared_records(model, @font.outlines.letter_count()) is some(all)
    and result.size > all.bytes.size

  var output = Writer.new(model), sizes = List<Size>()
  for letter in 0..@font.outlines.letter_count() {
    invariant @unshared_records(model, letter) is some(done) and identical(done, output)

    sizes.push(@write_record(edit output, letter, [], []))
  }

  @assemble(sizes, output.bytes, model)
}

// Whether the unshared records alone take more than `size` bytes. It only writes enough to tell.
fn Spelled.unshared_exceeds(self, model: Model, size: Size) -> Bool {
  claim if result and @unshared_records(model, @font.outlines.letter_count()) is some(all) {
    all.bytes.size > size
  }

  var output = Writer.new(model)
  for letter in 0..@font.outlines.letter_count() {
    invariant @unshared_records(model, letter) is some(done) and identical(done, output)

    if output.bytes.size > size {
      spec count = @font.outlines.letter_count()
      proof if @unshared_records(model, count) is not none {
        records_only_grow(self, model, letter, count)
      }

      return true
    }

    _ = @write_record(edit output, letter, [], [])
  }

  false
}

// A writer that has written the first `count` letters, sharing nothing.
spec fn Spelled.unshared_records(self, model: Model, count: Int) -> Writer? {
  if count <= 0 { return Writer.new(model) }
  @with_unshared(try @unshared_records(model, count - 1), try Size.of(count - 1))
}

fn Spelled.with_unshared(self, take output: Writer, letter: Size) -> Writer? {
  _ = @write_record(edit output, letter, [], [])
  output
}

proof fn records_only_grow(spelled: Spelled, model: Model, fewer: Int, count: Int) {
  require 0 <= fewer <= count, spelled.unshared_records(model, count) is not none

  claim spelled.unshared_records(model, count) is some(later)
    and spelled.unshared_records(model, fewer) is some(earlier)
    and earlier.bytes.size <= later.bytes.size

  if fewer < count { records_only_grow(spelled, model, fewer, count - 1) }
}

// Returns the record's size.
fn Spelled.write_record(
  self,
  edit output: Writer,
  letter: Size,
  runs: [Run],
  sources: [u32],
) -> Size {
  // A run is only written if it pays, at the odds that it's written with.
  proved require are_paying(output.model, @font.outlines, @spellings, letter, runs)
    and sources == sources_of(runs)
  claim output.bytes.size == old output.bytes.size + result

  start = output.bytes.size
  record = Record { outlines: @font.outlines, letter, sources }
  record.put(edit output, runs, (edit sink, first, from, end) => {
    put_points(edit sink, @font.outlines.dots, @spellings, first, from, end)
  })

  output.end_message()
  output.bytes.size - start
}

fn unpacks_to(file: [u8], font: FlatFont, max_needs: MaxNeeds) -> Bool {
  unpacked = unpacker.unpack_bytes(file, [], no_limits) catch _ {
    return packer.unpacks_to(file, font.plain_letters(), max_needs, font.is_quadratic)
  }

  file[font_file.magic.size] == max_needs and unpacked.is_same_as(font)
}
