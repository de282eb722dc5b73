// What the tests of the search's parts share.

import ./alignment { Alignment }
import ./alphabet { dna }
import ./background { Background }
import ./dataset { encode }
import ./layout { Layout }
import ./sites { Width }
import ./space { Space }

pub fn dna_space(texts: [Text], width: Width, background: Background) -> Space {
  Space(Layout(encode(texts, dna)), width, background)
}

pub fn aligned(space: Space, windows: [Size?]) -> Alignment {
  var alignment = Alignment(space)
  for track, window in windows { alignment.set(space, track, window) }
  alignment
}

// GATTACAG starts at 2, 3, 4 and 2, and the last sequence doesn't have it.
pub fn gattacag_space() -> Space {
  texts: List<Text> = [
    "CCGATTACAGTT", "TCGGATTACAGCC", "CTGTGATTACAGGA", "TAGATTACAGAG", "CCCGGCCTCGCC",
  ]
  dna_space(texts, 8, :letters)
}
