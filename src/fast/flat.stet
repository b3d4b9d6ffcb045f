// Outlines in a few flat lists, with each point in one 32-bit word.
//
// The modules in this folder are a fast path for fonts whose coordinates fit such a word. They give
// just the answers that the plain modules above them give, and leave all else to those.

part flat_proofs

import ../metrics { Metrics }
import ../outline { Contour, Letter, Name, Point }
import ../text_model { Entry, entries_of, entry_of }

// The fast path can't do this job. The plain code will do it, or say what's wrong with the input.
pub data Unusual {}

// A dot's coordinates are counted from `-reach`, and are less than `span`.
pub const reach = 1 << 13
pub const span = 2 * reach

// From its top, a dot has 2 spare bits, 14 of x, a spare bit, 14 of y, and whether it's on the
// curve. Thanks to the spare bits, the wrapping difference of two dots holds both of a step's
// distances exactly. Adding that to a dot sets a spare bit just if the step goes out of reach.
pub type Dot = u32
pub const spare_bits: u32 = 0xc000_8000
pub const origin: Dot = u32((reach << 16) + 2 * reach + 1)

pub inline fn dot_at(x: Int, y: Int, on_curve: Bool) -> Dot {
  claim if succeeds { point_of(result) == Point { x, y, on_curve } }

  if not (-reach <= x < reach and -reach <= y < reach) { fail Unusual {} }
  u32(((x + reach) << 16) + 2 * (y + reach) + Int(on_curve))
}

pub inline fn x_of(dot: Dot) -> Int { Int((dot >> 16) % span) - reach }
pub inline fn y_of(dot: Dot) -> Int { Int((dot >> 1) % span) - reach }
pub inline fn is_on_curve(dot: Dot) -> Bool { dot % 2 == 1 }

pub inline fn point_of(dot: Dot) -> Point {
  Point { x: x_of(dot), y: y_of(dot), on_curve: is_on_curve(dot) }
}

pub spec fn points_of(dots: [Dot]) -> [Point] { dots.map(dot => point_of(dot)) }

pub proof fn dot_has_its_point(dot: Dot) {
  require dot & spare_bits == 0

  claim dot_at(x_of(dot), y_of(dot), is_on_curve(dot)) == dot
}

// What has to be added to `from` to move it to where `to` is, and leave its kind alone.
pub inline fn shift_between(from: Dot, to: Dot) -> u32 { (to | 1) -% (from | 1) }

// Returns the point that's so many steps from a contour's start. The test usually saves a division.
pub inline fn wrapped(steps: Int, contour_size: Size) -> Size {
  if 0 <= steps < contour_size { steps } else { steps.floor_mod(contour_size) }
}

// Asks for the items a little after these, which the next letters will need.
pub inline fn prefetch_after(items: [u32], start: u32, end: u32) {
  for at in Int(start) + 256..Int(end) + 256 by 16 { items.prefetch(at) }
}

// Contours are numbered through the whole font. Each list of starts also has the end of the last.
pub data Outlines {
  dots: List<Dot> = [],
  contour_starts: List<u32> = [0],
  letter_starts: List<u32> = [0],
}

pub fn Outlines.letter_count(self) -> Int { @letter_starts.size - 1 }

// Returns where each of a letter's contours starts among the dots, and where the last one ends.
pub inline fn Outlines.bounds(self, letter: Int) -> [u32] {
  @contour_starts[@letter_starts[letter]..=@letter_starts[letter + 1]]
}

pub inline fn Outlines.contour(self, number: Int) -> [Dot] {
  @dots[@contour_starts[number]..@contour_starts[number + 1]]
}

// So few dots can be numbered in 32 bits with two to spare.
pub const max_dots = 1 << 30

// Makes a contour of the dots that were added since the last one.
pub inline fn Outlines.end_contour(edit self) {
  if @dots.size >= max_dots { fail Unusual {} }
  @contour_starts.push(u32(@dots.size))
}

// Makes a letter of the contours that were added since the last one.
pub inline fn Outlines.end_letter(edit self) { @letter_starts.push(u32(@contour_starts.size - 1)) }

// Gives those contours to the last letter instead.
pub inline fn Outlines.extend_last_letter(edit self) {
  @letter_starts[@letter_count()] = u32(@contour_starts.size - 1)
}

pub fn Outlines.add_contour(edit self, points: Contour) {
  claim (old @dots).is_prefix_of(@dots) and @letter_starts == old @letter_starts
  claim if fails { @contour_starts == old @contour_starts }
  claim if succeeds {
    points_of(@dots[old @dots.size..]) == points and @has_one_more_start(old self)
  }

  for point in points { @dots.push(dot_at(point.x, point.y, point.on_curve)) }
  @end_contour()
}

pub fn Outlines.plain_contours(self, letter: Int) -> List<Contour> {
  claim result.size == max(@letter_starts[letter + 1] - @letter_starts[letter], 0)
  claim every at, contour in result { @has_contour(@letter_starts[letter] + at, contour) }

  var contours = List<Contour>()
  for number in @letter_starts[letter]..@letter_starts[letter + 1] {
    contours.push(@contour(number).map(dot => point_of(dot)))
  }

  contours
}

pub data FlatFont {
  is_quadratic: Bool = false,
  names: List<Name> = [],
  metrics: List<Metrics> = [],
  outlines: Outlines = Outlines {},
}

// Whether each name has a letter, and the letters and contours divide up dots that are in reach.
pub fn FlatFont.is_well_formed(self) -> Bool {
  claim if result { @outlines.is_orderly() }

  Outlines { dots, contour_starts, letter_starts } = @outlines
  var all_bits: u32 = 0
  for count, dot in dots {
    invariant if all_bits & spare_bits == 0 {
      every at in 0..count { dots[at] & spare_bits == 0 }
    }

    all_bits |= dot
  }

  for number in 1..contour_starts.size {
    if contour_starts[number] <= contour_starts[number - 1] { return false }
  }

  all_bits & spare_bits == 0
    and @metrics.size == @names.size
    and letter_starts.size == @names.size + 1
    and letter_starts.is_sorted()
    and spans(contour_starts, dots.size)
    and spans(letter_starts, contour_starts.size - 1)
}

// The part of that which proofs rely on.
pub spec fn Outlines.is_orderly(self) -> Bool {
  (every dot in @dots { dot & spare_bits == 0 })
    and @contour_starts.first() == 0
    and every later in 0..@contour_starts.size {
      every earlier in 0..later { @contour_starts[earlier] < @contour_starts[later] }
    }
}

fn spans(starts: [u32], count: Int) -> Bool {
  starts.first() == 0 and starts[starts.size - 1] == count
}

pub fn FlatFont.add_letter(edit self, take name: Name) {
  claim every entries: List<Entry> {
    if (old self).holds(entries) {
      @holds(entries + [Entry { name: (old name).bytes, metrics: Metrics {}, contours: [] }])
    }
  }

  @names.push(name)
  @metrics.push(Metrics {})
  @outlines.end_letter()
}

pub fn FlatFont.set_last_metrics(edit self, metrics: Metrics) {
  claim every entries: List<Entry> {
    if (old self).holds(entries) { @holds(text_model.with_metrics(entries, metrics)) }
  }

  @metrics[@metrics.size - 1] = metrics
}

pub fn FlatFont.plain_letters(self) -> List<Letter> {
  claim every entries: List<Entry> {
    if @holds(entries) { entries_of(result) == entries }
  }

  var letters = List<Letter>()
  for index, name in @names {
    invariant letters.size == index
    invariant every entries: List<Entry> {
      if @holds(entries) {
        every at in 0..index { entry_of(letters[at]) == entries[at] }
      }
    }

    letter = Letter { name, contours: @outlines.plain_contours(index), metrics: @metrics[index] }
    letters.push(letter)
  }

  letters
}
