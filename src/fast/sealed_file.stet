// A font file whose checksum has been checked a block at a time. Fresh memory is slow to get, so
// that takes far less time than holding the whole file would.

import crc
import ../font_file { checksum_size, is_sealed, magic }
import ./flat { Unusual }
import ./source { InMemory, Source }

const block_size = 8192

// `size` leaves out the checksum. `sums` has the CRC of the bytes before each block, and of them
// all.
pub type SealedFile { pub readonly size: u32, sums: List<u32> }

pub fn SealedFile.check<S: Source>(edit input: S, file_size: Size) -> SealedFile {
  claim every contents: List<u8> {
    if succeeds and input.holds(contents) {
      (old input).holds(contents)
        and is_sealed(contents)
        and result.size == contents.size - checksum_size
    }
  }

  size = u32.of(file_size - checksum_size) else fail Unusual {}
  if size < magic.size { fail Unusual {} }
  var buffer = List.filled(min(file_size, block_size), u8(0)), sum: u32 = 0, sums: List<u32> = [0]
  var at: Size = 0
  while at < size {
    invariant every contents: List<u8> {
      if input.holds(contents) {
        (old input).holds(contents)
          and at <= contents.size
          and sum == crc.crc32_of(0, contents[..at])
      }
    }

    edit block = buffer[..min(block_size, size - at)]
    if input.read_at(at, edit block) != block.size { fail Unusual {} }
    sum = crc.crc32(sum, block)
    sums.push(sum)
    at += block.size
  }

  // Asking for more than is left shows whether the file has grown.
  if input.read_at(size, edit buffer) != checksum_size or buffer.le32(0) != sum { fail Unusual {} }
  SealedFile { size, sums }
}

// Reads part of the file again. Its blocks are checked again too, in case the file has changed.
pub fn SealedFile.read<S: Source>(self, edit input: S, start: Size, end: Size) -> List<u8> {
  require start <= end <= @size

  claim every contents: List<u8> {
    if succeeds and input.holds(contents) {
      (old input).holds(contents) and if @size <= contents.size { result == contents[start..end] }
    }
  }

  var buffer = List.filled(min(Int(@size), block_size), u8(0)), bytes = List<u8>()
  bytes.reserve_exact(end - start)
  for number in start / block_size..end.ceil_div(block_size) {
    invariant every contents: List<u8> {
      if input.holds(contents) {
        (old input).holds(contents)
          and if @size <= contents.size {
            bytes == contents[start..(number * block_size).clamp(start, end)]
          }
      }
    }

    at = number * block_size
    edit block = buffer[..min(block_size, @size - at)]
    if input.read_at(at, edit block) != block.size
        or crc.crc32(@sums[number], block) != @sums[number + 1] {
      fail Unusual {}
    }

    bytes.extend(block[max(start - at, 0)..min(end - at, block.size)])
  }

  bytes
}

test "a part reads back, unless the file has changed since it was checked" {
  var file = List.filled_by(20_000, index => u8(index % 251))
  file.put_le32(crc.crc32(0, file))
  var input = InMemory { file }
  sealed = SealedFile.check(edit input, file.size)
  (start, end) = each((0, 20_000), (8191, 8193), (8192, 16_384), (19_999, 20_000))
  expect sealed.read(edit input, start, end) == file[start..end]

  file[end - 1] ^= 1
  var changed = InMemory { file }
  expect sealed.read(edit changed, start, end) fails Unusual {}
  expect SealedFile.check(edit changed, file.size) fails Unusual {}
}
