// A font file whose checksum has been checked a block at a time. Fresh memory is slow to get, so
// that takes far less time than holding the whole file would.

import crc
import ../font_file { checksum_size }
import ./flat { Unusual }

const block_size = 8192

// `size` leaves out the checksum. `sums` has the CRC of the bytes before each block, and of them
// all.
pub type SealedFile { pub readonly size: u32, sums: List<u32> }

// `read_at` fills a buffer from a position in the file, and returns how many bytes it read.
pub fn SealedFile.check<E>(
  file_size: Size,
  read_at: fn(Size, edit [u8]) -> Int fails E,
) -> SealedFile {
  size = u32.of(file_size - checksum_size) else fail Unusual {}
  var buffer = List.filled(min(file_size, block_size), u8(0)), sum: u32 = 0, sums: List<u32> = [0]
  for at in 0..Int(size) by block_size {
    edit block = buffer[..min(block_size, size - at)]
    if read_at(at, edit block) != block.size { fail Unusual {} }
    sum = crc.crc32(sum, block)
    sums.push(sum)
  }

  // Asking for more than is left shows whether the file has grown.
  if read_at(size, edit buffer) != checksum_size or buffer.le32(0) != sum { fail Unusual {} }
  SealedFile { size, sums }
}

// Reads part of the file again. Its blocks are checked again too, in case the file has changed.
pub fn SealedFile.read<E>(
  self,
  start: Size,
  end: Size,
  read_at: fn(Size, edit [u8]) -> Int fails E,
) -> List<u8> {
  require start <= end <= @size

  var buffer = List.filled(min(Int(@size), block_size), u8(0)), bytes = List<u8>()
  bytes.reserve_exact(end - start)
  for number in start / block_size..end.ceil_div(block_size) {
    at = number * block_size
    edit block = buffer[..min(block_size, @size - at)]
    if read_at(at, edit block) != block.size
        or crc.crc32(@sums[number], block) != @sums[number + 1] {
      fail Unusual {}
    }

    bytes.extend(block[max(start - at, 0)..min(end - at, block.size)])
  }

  bytes
}

// Stands in for `read_at` when the file is in memory.
pub fn copy_at(file: [u8], at: Size, edit buffer: [u8]) -> Int {
  bytes = file[at..].first_items(buffer.size)
  buffer[..bytes.size].copy_from(bytes)
  bytes.size
}

test "a part reads back, unless the file has changed since it was checked" {
  var file = List.filled_by(20_000, index => u8(index % 251))
  file.put_le32(crc.crc32(0, file))
  sealed = SealedFile.check(file.size, (at, edit buffer) => copy_at(file, at, edit buffer))
  (start, end) = each((0, 20_000), (8191, 8193), (8192, 16_384), (19_999, 20_000))
  expect sealed.read(start, end, (at, edit buffer) => copy_at(file, at, edit buffer))
    == file[start..end]

  file[end - 1] ^= 1
  expect sealed.read(
    start,
    end,
    (at, edit buffer) => copy_at(file, at, edit buffer),
  ) fails Unusual {}
  expect SealedFile.check(
    file.size,
    (at, edit buffer) => copy_at(file, at, edit buffer),
  ) fails Unusual {}
}
