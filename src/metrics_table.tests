import random
import ./samples

fn reads_back(letters: [Metrics], is_quadratic: Bool) -> Bool {
  table = MetricsTable.read(encode(letters, is_quadratic), letters.size)
  table.is_quadratic == is_quadratic
    and List.filled_by(letters.size, letter => table.of_letter(letter)) == letters
}

test "any metrics read back" (seed: u64, count: u8, is_quadratic: Bool) {
  expect reads_back(samples.any_metrics(seed, count), is_quadratic)
}

test "a font with nothing to say has no table, but a width of 0 is something" {
  expect encode([Metrics {}, Metrics {}], false) == []
  expect reads_back([Metrics {}, Metrics {}], each(false, true))
  expect reads_back([Metrics { width: 0 }], false) and reads_back([], true)
}

test "a width and a character take under 4 bytes, even in no order" {
  var rng = random.new(1)
  var letters = List.filled_by(6000, index => {
    Metrics { width: u16(rng.below(4000)), chars: [Char(u32(0x4e00 + 2 * index))] }
  })

  expect 4 * encode(letters, true).size < 9 * letters.size
  rng.shuffle(edit letters)
  expect encode(letters, true).size < 4 * letters.size
}

test "two letters with the same characters are damage" {
  chars: List<Char> = each(['\0'], ['a'], ['f', 'i'])
  letters = [Metrics { chars }, Metrics { chars: ['b'] }, Metrics { chars }]
  expect MetricsTable.read(encode(letters, false), 3) fails Damaged {}
}

test "a table that's cut short or too long is damage" (seed: u64) {
  bytes = encode(samples.any_metrics(seed, 5), true)
  for size in 1..bytes.size { expect MetricsTable.read(bytes[..size], 5) fails Damaged {} }
  expect MetricsTable.read(bytes + [0], 5) fails Damaged {}
}

test "a forged table is refused, or gives metrics that could have been written" (seed: u64) {
  bytes = encode(samples.any_metrics(seed, 6), true)
  for bit in 0..8 * bytes.size {
    var forged = copy bytes
    forged[bit / 8] ^= u8(1) << (bit % 8)
    table = MetricsTable.read(forged, 6) catch Damaged(_) { continue }
    expect reads_back(List.filled_by(6, letter => table.of_letter(letter)), table.is_quadratic)
  }
}
