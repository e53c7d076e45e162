test "paint hides as much of a pixel as its alpha says" (below: [u8; 3]) {
  var image = Picture(2, 1, concat([below, below]))
  image.blend(1, 0, color(0x123456).with_alpha(0))
  expect image.pixel(1, 0) == below
  image.blend(1, 0, color(0xc86400).opaque())
  expect image.pixel(1, 0) == [200, 100, 0]
  image.blend(1, 0, color(0x0000c8).with_alpha(0.25))
  expect image.pixel(1, 0) == [150, 75, 50]
  expect image.pixel(0, 0) == below
}
