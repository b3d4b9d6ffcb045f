import ../outline { Letter, Point }
import ../outline_text
import ../samples
import ./fonts

fn compare_with_plain(letters: [Letter]) {
  var text = List<u8>()
  _ = print(fonts.unpacked(letters), piece => text.extend(piece))
  expect text == letters.map(outline_text.format).join("").bytes
}

test "letters are printed as the plain code prints them" (seed: u64) {
  compare_with_plain(fonts.any_font(seed, 5))
}

test "so are their metrics, after one line for a quadratic font" (seed: u64) {
  letters = samples.with_metrics(fonts.any_font(seed, 5), seed)
  var text = List<u8>()
  _ = print(fonts.unpacked(letters, is_quadratic: true), piece => text.extend(piece))
  expect text == ("quadratic\n" + letters.map(outline_text.format).join("")).bytes
}

test "a contour of the widest points may be longer than the buffer" {
  widest = Point { x: -reach, y: -reach, on_curve: false }
  compare_with_plain(samples.named([[List.filled(6000, widest)], []]))
}
