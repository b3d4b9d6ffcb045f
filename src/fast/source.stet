// Where a font file's bytes come from.

pub trait Source {
  type Failure

  // Whether the file could have held `contents` all along, going by what's been read from it.
  spec holds(self, contents: [u8]) -> Bool

  // Fills the buffer from a position in the file, and returns how many bytes it read.
  read_at(edit self, at: Size, edit buffer: [u8]) -> Int fails Self.Failure
    claim every contents: List<u8> {
      if succeeds and @holds(contents) {
        (old self).holds(contents) and is_read(contents, at, buffer, result)
      }
    }
}

pub spec fn is_read(contents: [u8], at: Int, buffer: [u8], count: Int) -> Bool {
  count == max(min(buffer.size, contents.size - at), 0)
    and (count == 0 or (at >= 0 and buffer[..count] == contents[at..at + count]))
}

pub data InMemory { file: [u8] }

pub InMemory is Source {
  spec fn holds(self, contents: [u8]) -> Bool { contents == @file }

  fn read_at(edit self, at: Size, edit buffer: [u8]) -> Int {
    claim @file == old @file

    bytes = @file[at..].first_items(buffer.size)
    buffer[..bytes.size].copy_from(bytes)
    bytes.size
  }
}
