import ./entries { Region }
import ./notation
import ./signs { Side }

// There are two choices of each thing, so that generated entries are often related.
data Small {
  word: Bool,
  region: Bool?,
  dominant: Side,
  is_marked: Bool,
  handshape: Bool,
  place: Side,
  movement: Bool,
  is_mirrored: Bool,
}

fn Small.entry(self) -> Entry {
  word = if @word { "UM" } else { "DOIS" }
  region = match @region {
    none => "BR"
    some(true) => "SP"
    some(false) => "RJ"
  }

  mark = if @is_marked { "!" } else { "" }
  form = if @is_mirrored { "=" } else { "" }
  handshape = if @handshape { "A" } else { "B" }
  movement = if @movement { "parado" } else { "reto<" }
  notation.read_entry(
    1,
    "{word}|{region}|{@dominant.code}{mark}|{form}{handshape}.olho{@place.code}.{movement}",
  )
}

test "the groups find what comparing all the pairs finds, once each" (
  sample: List<Small>,
  search: Search,
) {
  all = sample.map(small => small.entry())
  var expected = List<Match>()
  for second in 0..all.size {
    for first in 0..second {
      related = relation(all[first], all[second]) else continue
      if search_for(related) == search { expected.push(Match { first, second, relation: related }) }
    }
  }

  expect find(all, search) == expected
}
