// The order in which lines are drawn, which decides what hides what. All of them are drawn first,
// then the circles, and then the raised lines again.
import ./lanes { Lane }

// The positions of the lanes, in the order that they're drawn, both under the circles and over
// them.
pub fn drawing_order(all: [Lane]) -> List<Int> {
  var order = List.filled_by(all.size, at => at)
  order.sort_by(at => all[at].layer)
  order
}

// The positions of the lanes as they end up, from the bottom to the top.
pub fn stacking_order(all: [Lane]) -> List<Int> {
  var order = drawing_order(all)
  order.sort_by(at => all[at].is_raised)
  order
}

// Lines that are drawn together have no white edge between them.
pub fn are_drawn_together(one: Lane, other: Lane) -> Bool {
  one.layer == other.layer and one.is_raised == other.is_raised
}
