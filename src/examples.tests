// What the tests of the search's parts share.

import ./alignment { Alignment }
import ./alphabet { dna }
import ./dataset { encode }
import ./space { Space }

pub fn aligned(space: Space, windows: [Size?]) -> Alignment {
  var alignment = Alignment(space)
  for track, window in windows { alignment.set(space, track, window) }
  alignment
}

// GATTACAG starts at 2, 3, 4 and 2, and the last sequence doesn't have it.
pub fn gattacag_space() -> Space {
  texts: List<Text> = [
    "CCGATTACAGTT", "TCGGATTACAGCC", "CTGTGATTACAGGA", "TAGATTACAGAG", "CCCGGCCTCGCC",
  ]
  Space(encode(texts, dna), 8, :letters)
}
