// The visitors' colors. None is near red, which only ever means an unescorted crossing.
import ./escort { Pairing }

pub table Ink | hex: u32 {
  blue        | 0x1257c9
  green       | 0x0f7d35
  purple      | 0x7a35b8
  gold        | 0xb88600
  teal        | 0x0096a8
  black       | 0x1c1c1c
  lime        | 0x76a300
  brown       | 0x6b4e2e
}

// Gives out the colors in the order of the pairings, and starts again when they run out.
pub fn assign(pairings: [Pairing]) -> Map<Text, Ink> {
  var inks = Map<Text, Ink>()
  for index, visitor in Set.of(pairings.map(pairing => pairing.visitor)).keys() {
    inks[visitor] = Ink.all[index % Ink.all.size]
  }

  inks
}

test "each visitor gets the next color, until they run out" {
  inks = assign(List.filled_by(18, i => Pairing { visitor: "V{i / 2}", escort: "E{i}" }))
  expect inks.values() == [:blue, :green, :purple, :gold, :teal, :black, :lime, :brown, :blue]
}
