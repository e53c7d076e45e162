// A picture in memory.

pub type Side = Size where it >= 1

// `samples` has a byte each of red, green and blue for every pixel, row by row from the top left.
pub type Picture {
  pub readonly width: Side,
  pub readonly height: Side,
  pub readonly samples: List<u8>,
}
  claim @samples.size == @width * @height * 3

pub fn Picture.new(width: Side, height: Side, take samples: List<u8>) -> Picture {
  require samples.size == width * height * 3

  Picture { width, height, samples }
}
