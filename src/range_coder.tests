import random

fn encode(shares: [Share]) -> List<u8> {
  var encoder = Encoder.new()
  for share in shares { encoder.put(share) }
  encoder.finish()
}

fn byte_share(byte: u8) -> Share { Share { start: byte, size: 1, precision: 8 } }

test "messages worked by hand" {
  expect encode([]) == []
  expect encode([Share { start: 0, size: 1, precision: 1 }]) == []

  // The upper half, and then the second quarter of that, is the range from 5/8 to 6/8.
  upper_half = Share { start: 1, size: 1, precision: 1 }
  expect encode([upper_half, Share { start: 1, size: 1, precision: 2 }]) == [0b1010_0000]
}

test "bytes that are equally likely are written as they are" (bytes: List<u8>) {
  message = bytes + [1]
  expect encode(message.map(byte_share)) == message
}

test "any shares read back, and take within a byte of what their odds call for" (
  seed: u64,
  count: u8,
) {
  var rng = random.new(seed), shares = List<Share>(), bits = 0.0
  for _ in 0..count {
    precision = rng.between(0, 12)
    start = rng.below(1 << precision)
    size = rng.between(1, (1 << precision) - start)
    shares.push(Share { start: u16(start), size: u16(size), precision })
    bits += F64(precision) - F64(size).log2()
  }

  expect shares_read_back(shares)
  expect F64(encode(shares).size) <= bits / 8.0 + 1.01
}

test "a carry runs through many bytes" {
  // The middle half keeps the range astride 1/2, until the last share settles on the upper side.
  var shares = List.filled(200, Share { start: 1, size: 2, precision: 2 })
  shares.push(Share { start: 0xffff, size: 1, precision: 16 })
  expect encode(shares)[..4] == [0x80, 0, 0, 0]
  expect shares_read_back(shares)
}

test "reading far past the end fails" {
  var decoder = Decoder.new([])
  for _ in 0..4 { decoder.consume(byte_share(0)) }
  expect decoder.consume(byte_share(0)) fails Damaged {}
}

type BitCount = Int where 0 <= it <= 64

test "plain bits read back" (values: List<(u64, BitCount)>) {
  var encoder = Encoder.new()
  for (value, count) in values { encoder.put_bits(value, count) }
  bytes = encoder.finish()
  var decoder = Decoder.new(bytes)
  for (value, count) in values {
    expect i128(decoder.bits(count)) == i128(value) % (i128(1) << count)
  }
}
