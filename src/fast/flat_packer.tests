import random
import ../odds { bit }
import ../outline_text
import ../samples
import ../symbols
import ./fonts

type FewNeeds = u8 where it <= 9
type FewLetters = Size where it <= 20

test "the file is the plain packer's" (seed: u64, count: FewLetters, max_needs: FewNeeds) {
  letters = fonts.any_font(seed, count)
  expect pack(fonts.flat_font(letters), max_needs) == packer.pack(letters, max_needs)
}

const swashes: [u8] = embed "../../samples/swashes.txt"
const packed_swashes: [u8] = embed "../../samples/swashes.cop"

test "the sample packs as it always did, and a name may be very long" {
  var letters = outline_text.parse(swashes).letters
  expect pack(fonts.flat_font(letters), 8) == packed_swashes

  letters[0].name = "l".repeat(300)
  expect pack(fonts.flat_font(letters), 255) == packer.pack(letters, 255)
}

// The two halves of a were picked to collide under a 64-bit hash of their steps.
test "the file is the plain packer's even if a hash can't tell two seeds apart" {
  letters = outline_text.parse("""
    letter a
    -837,1154 0,0 3000,3320 792,-2792 0,0 3000,0
    letter b
    792,-2792 0,0 3000,0
    """).letters
  expect pack(fonts.flat_font(letters), 8) == packer.pack(letters, 8)
}

test "sharing never makes even a tiny font larger" (seed: u64, count: FewLetters) {
  font = fonts.flat_font(fonts.any_font(seed, count))
  expect pack(font, 8).size <= pack(font, 0).size
}

test "the unshared records are soon seen to exceed a small size, and never their own" {
  font = fonts.flat_font(samples.collage(1, 20))
  spelled = Spelled { font, max_needs: 0, spellings: spellings_of(font.outlines) }
  model = spelled.unshared_model()
  file = spelled.unshared_file(model)
  size = font_file.Font.open(file).records.sum(bytes => bytes.size)
  expect spelled.unshared_exceeds(model, size / 2) and not spelled.unshared_exceeds(model, size)
}

test "the check before writing notices a moved starting point, and another limit" {
  var rng = random.new(1)
  points = samples.stroke(edit rng, 6)
  font = fonts.flat_font(samples.named([[points]]))
  file = pack(font, 2)
  expect not unpacks_to(file, fonts.flat_font(samples.named([[points[3..] + points[..3]]])), 2)
  expect not unpacks_to(file, font, 1)
}

fn record_cost(spelled: Spelled, model: Model, letter: Size, runs: [Run]) -> Int {
  var sources = List<u32>()
  list_sources(runs, edit sources)
  record = Record { outlines: spelled.font.outlines, letter, sources }
  symbols.measure(
    model,
    (edit meter) => record.put(edit meter, runs, (edit sink, first, from, end) => {
      put_points(edit sink, spelled.font.outlines.dots, spelled.spellings, first, from, end)
    }),
  )
}

// The proofs go by a record's parts. This prices all of it, and compares that with the file.
test "a record costs more without any run or source, and takes the bytes that it costs" (
  seed: u64,
) {
  font = fonts.flat_font(fonts.any_font(seed, 20))
  spelled = Spelled { font, max_needs: 4, spellings: spellings_of(font.outlines) }
  (model, plan) = spelled.share(seeds_of(font.outlines), Model.even())
  file = spelled.file(model, plan)
  for letter, bytes in font_file.Font.open(file).records {
    runs = plan.runs_of(letter)
    cost = record_cost(spelled, model, letter, runs)
    expect cost / (8 * bit) - 4 <= bytes.size <= cost / (8 * bit) + 2
    for run in runs {
      expect cost < record_cost(spelled, model, letter, runs.filter(other => other != run))
      expect cost
        < record_cost(spelled, model, letter, runs.filter(other => other.letter != run.letter))
    }
  }
}

test "the check before writing notices another name, kind of point, contour or letter" {
  file = pack(fonts.flat_font(outline_text.parse("letter a\n1,2 3,4\n5,6\nletter b").letters), 2)
  other = each(
    "letter c\n1,2 3,4\n5,6\nletter b",
    "letter a\n1,2 (3,4)\n5,6\nletter b",
    "letter a\n3,4 1,2\n5,6\nletter b",
    "letter a\n1,2\n3,4 5,6\nletter b",
    "letter a\n1,2 3,4\nletter b\n5,6",
    "letter a\n1,2 3,4\n5,6",
  )
  expect not unpacks_to(file, fonts.flat_font(outline_text.parse(other).letters), 2)
}

test "a font with metrics gets the plain packer's file" (seed: u64, is_quadratic: Bool) {
  letters = samples.with_metrics(fonts.any_font(seed, 5), seed)
  expect pack(fonts.flat_font(letters, is_quadratic), 2) == packer.pack(letters, 2, is_quadratic)
}

test "the check before writing notices another width, character or kind of curve" {
  var letters = samples.named([[]]), is_quadratic = false
  file = pack(fonts.flat_font(letters), 2)
  match each(0..3) {
    0 => letters[0].metrics.width = 0
    1 => letters[0].metrics.chars = ['a']
    else => is_quadratic = true
  }

  expect not unpacks_to(file, fonts.flat_font(letters, is_quadratic), 2)
  expect not packer.unpacks_to(file, letters, 2, is_quadratic)
}
