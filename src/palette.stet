// The visitors' colors. None is near red, which only ever means an unescorted crossing.
import ./escort { Pairing }

pub table Ink | hex: u32 {
  blue        | 0x1257c9
  green       | 0x0f7d35
  purple      | 0x7a35b8
  gold        | 0xb88600
  teal        | 0x0096a8
  black       | 0x1c1c1c
  lime        | 0x76a300
  brown       | 0x6b4e2e
}

// Gives out the colors in the order of the pairings, and starts again when they run out.
pub fn assign(pairings: [Pairing]) -> Map<Text, Ink> {
  claim every badge: Text {
    result.has(badge) == any pairing in pairings { pairing.visitor == badge }
  }

  // No two visitors share a color while there are enough to go around.
  claim if result.size <= 8 { result.values().all_distinct(ink => ink) }

  var inks = Map<Text, Ink>()
  visitors = Set.of(pairings.map(pairing => pairing.visitor)).keys()
  prove visitors.all_distinct(visitor => visitor)
  for index, visitor in visitors {
    invariant inks.keys() == visitors[..index]
    invariant every at, ink in inks.values() { Int(ink) == at % 8 }

    inks[visitor] = Ink.all[index % Ink.all.size]
  }

  inks
}

test "each visitor gets the next color, until they run out" {
  inks = assign(List.filled_by(18, i => Pairing { visitor: "V{i / 2}", escort: "E{i}" }))
  expect inks.values() == [:blue, :green, :purple, :gold, :teal, :black, :lime, :brown, :blue]
}

test "no color can be taken for red, or for another color" {
  [_, red, green, blue] = each(Ink.all).hex.be_bytes()
  expect Int(red) - Int(max(green, blue)) < 64
  expect Ink.all.count(other => {
    [_, r, g, b] = other.hex.be_bytes()
    (Int(r) - red).abs() + (Int(g) - green).abs() + (Int(b) - blue).abs() < 90
  }) == 1
}
