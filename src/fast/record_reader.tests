import cursor
import ../font_file { Font }
import ../packer
import ./fonts

test "records read back as the letters that the plain code packed" (seed: u64) {
  letters = fonts.any_font(seed, 12)
  file = packer.pack(letters, 4)
  var rest = cursor.new(file[5..]), drawings = List<Drawing>()
  (model, _) = reader.read_model(rest.length_prefixed())
  for index, bytes in Font.open(file).records {
    (sources, input) = read_sources(bytes, model, index, 4)
    var picked = List<read Drawing>()
    for source in sources { picked.push(drawings[source]) }
    drawings.push(read_contours(input, model, picked, size_limit.no_limits.max_size))
  }

  expect drawings == fonts.unpacked(letters).drawings
}
