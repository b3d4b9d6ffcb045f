// Packs letters into a font file.

import ./font_file { Font }
import ./model { Tally }
import ./outline { Letter }
import ./record
import ./runs

pub fn pack(letters: [Letter]) -> List<u8> {
  claim unpacks_to(result, letters)

  plans = letters.map(letter => runs.nothing_shared(letter.contours))
  var tally = Tally.new()
  for index, plan in plans { record.put_record(edit tally, letters, index, plan) }
  file = font_file.write(letters, plans, tally.model(), 0)
  if not unpacks_to(file, letters) { panic("the packed font doesn't unpack to the same outlines") }
  file
}

fn unpacks_to(file: [u8], letters: [Letter]) -> Bool {
  (Font.open(file).letters() == letters) catch _ { false }
}
