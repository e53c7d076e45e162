// A picture in memory.
import shading { Rgb, Rgba }

pub type Side = Size where it >= 1

// `samples` has a byte each of red, green and blue for every pixel, row by row from the top left.
pub type Picture {
  pub readonly width: Side,
  pub readonly height: Side,
  pub readonly samples: List<u8>,
}
  claim @samples.size == @width * @height * 3

pub fn Picture.new(width: Side, height: Side, take samples: List<u8>) -> Picture {
  require samples.size == width * height * 3

  Picture { width, height, samples }
}

// A color from 0xrrggbb. Colors stay in sRGB and are mixed there, as a browser's are, so that a
// fade looks even and a pixel needs no conversion.
pub fn color(hex: u32) -> Rgb {
  shading.rgb(F32(hex >> 16), F32((hex >> 8) & 0xff), F32(hex & 0xff)) / 255
}

pub fn Picture.pixel(self, x: Int, y: Int) -> [u8; 3] {
  require 0 <= x < @width, 0 <= y < @height

  at = (y * @width + x) * 3
  [@samples[at], @samples[at + 1], @samples[at + 2]]
}

// Lays `paint` over a pixel, which shows through as far as the paint's alpha lets it.
pub fn Picture.blend(edit self, x: Int, y: Int, paint: Rgba) {
  require 0 <= x < @width, 0 <= y < @height

  if paint.a <= 0 { return }
  [red, green, blue] = @pixel(x, y)
  below = Rgba.from_bytes(u32(red) | (u32(green) << 8) | (u32(blue) << 16))
  mixed = below.mix(paint, paint.a).to_bytes().le_bytes()
  at = (y * @width + x) * 3
  for channel in 0..3 { @samples[at + channel] = mixed[channel] }
}
