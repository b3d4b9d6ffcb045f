// Packs letters into a font file.

import ./font_file { Font }
import ./model { Tally }
import ./outline { Letter }
import ./record

pub fn pack(letters: [Letter]) -> List<u8> {
  claim unpacks_to(result, letters)

  var tally = Tally.new()
  for letter in letters { record.put_record(edit tally, letter.contours) }
  file = font_file.write(letters, tally.model())
  if not unpacks_to(file, letters) { panic("the packed font doesn't unpack to the same outlines") }
  file
}

fn unpacks_to(file: [u8], letters: [Letter]) -> Bool {
  (Font.open(file).letters() == letters) catch _ { false }
}
