// One account of what a head holds, which both ways of reading it are proved to go by.

part of head

pub spec data Contents { model: List<Starts>, record_starts: List<u32>, names: List<List<u8>> }

pub spec fn Contents.has_head(self, head: Head) -> Bool {
  @model == head.model and @record_starts == head.record_starts
}

pub spec fn contents_of(bytes: [u8], records_size: u32) -> Contents? {
  opaque

  (model, first, count) = try opening(bytes)
  done = try progress(first, model, count)
  Contents {
    model,
    record_starts: try starts_after(done.input, model, count, records_size),
    names: done.names,
  }
}

// To a proof, this and the other ordinary functions here are none if the code wouldn't return.
fn opening(bytes: [u8]) -> (List<Starts>, Reader, Size)? {
  (model, rest) = read_model(bytes) catch _ { return none }
  var input = copy rest
  count = input.number(model[letter_count_context]) catch _ { return none }
  (model, input, count)
}

fn starts_after(input: Reader, model: [Starts], count: Size, records_size: u32) -> List<u32>? {
  read_starts(input, model[record_size_context], count, records_size) catch _ { none }
}

// How far the reading of names has got, with every part and name so far.
spec data Progress { input: Reader, stems: Parts, suffixes: Parts, names: List<List<u8>> }

spec data Parts { lexicon: Lexicon, texts: List<List<u8>> }

spec fn Progress.is_at(self, input: Reader, stems: Lexicon, suffixes: Lexicon) -> Bool {
  @input == input and @stems.lexicon == stems and @suffixes.lexicon == suffixes
}

spec fn progress(first: Reader, model: [Starts], count: Int) -> Progress? {
  claim if result is some(done) { done.names.size == max(count, 0) }

  if count <= 0 {
    empty = Parts { lexicon: Lexicon {}, texts: [] }
    return Progress { input: first, stems: empty, suffixes: empty, names: [] }
  }

  done = try progress(first, model, count - 1)
  (middle, stem_lexicon, has_new_stem) = try next_part(done.input, done.stems.lexicon, model, 0)
  (input, suffix_lexicon, has_new_suffix) = try next_part(middle, done.suffixes.lexicon, model, 1)
  stems = done.stems.then(stem_lexicon, has_new_stem)
  suffixes = done.suffixes.then(suffix_lexicon, has_new_suffix)
  Progress {
    input,
    stems,
    suffixes,
    names: done.names + [stems.last_used() + suffixes.last_used()],
  }
}

spec fn Parts.then(self, lexicon: Lexicon, is_new: Bool) -> Parts {
  Parts {
    lexicon,
    texts: if is_new { @texts + [lexicon.spelling[..lexicon.size]] } else { @texts },
  }
}

spec fn Parts.last_used(self) -> [u8] { @texts.get(@lexicon.last_used) else [] }

fn next_part(
  take input: Reader,
  take lexicon: Lexicon,
  model: [Starts],
  which: Int,
) -> (Reader, Lexicon, Bool)? {
  is_new = lexicon.read_part(edit input, model, which) catch _ { return none }
  (input, lexicon, is_new)
}

pub spec fn are_texts(texts: [Text], spellings: [List<u8>]) -> Bool {
  texts.size == spellings.size and every at in 0..texts.size { texts[at].bytes == spellings[at] }
}

// `texts` are the lexicon's parts so far.
spec fn Sought.is_right(self, lexicon: Lexicon, texts: [List<u8>]) -> Bool {
  texts.size == lexicon.count
    and @begins(lexicon.spelling)
    and (@position == nowhere or (0 <= @position < texts.size and texts[@position] == @part))
}

spec fn Sought.begins(self, spelling: [u8]) -> Bool {
  @matched <= @part.size and @matched <= spelling.size and @part[..@matched] == spelling[..@matched]
}

spec fn Sought.agrees_on(self, lexicon: Lexicon) -> Bool {
  spec size = min(@matched, lexicon.kept)
  @matched <= @part.size and @part[..size] == lexicon.spelling[..size]
}

// Whether the newest spelling has no more of the part than `matched` says.
spec fn Sought.stops_at(self, lexicon: Lexicon) -> Bool {
  if @matched < min(@part.size, lexicon.size) { @part[@matched] != lexicon.spelling[@matched] }
}

spec fn Sought.stops_in_kept(self, lexicon: Lexicon) -> Bool {
  lexicon.kept <= lexicon.size and if @matched < lexicon.kept { @stops_at(lexicon) }
}

spec fn Sought.misses_none(self, texts: [List<u8>]) -> Bool {
  every at, text in texts {
    if text == @part { @position == at }
  }
}

spec fn is_stem(text: [u8], dot: Int) -> Bool { text.get(dot) != '.' }
spec fn is_suffix(text: [u8]) -> Bool { text.size == 0 or text[0] == '.' }

// There's only one way to make a name from a stem and a suffix.
proof fn cut_is_at_dot(stem: [u8], suffix: [u8], name: [u8], dot: Int) {
  require 0 <= dot <= name.size, not name[..dot].has('.'), is_suffix(name[dot..])

  claim if is_stem(stem, dot) and is_suffix(suffix) and stem + suffix == name {
    stem == name[..dot] and suffix == name[dot..]
  }
}
