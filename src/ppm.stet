// Reads and writes PPM pictures.
import ./picture { Picture }

const whitespace = ascii_set(" \t\n\r\u{b}\u{c}")
const line_ends = ascii_set("\n\r")
const digits = ascii_set("0123456789")

pub table Problem | message: Str {
  not_ppm         | "the file isn't a PPM picture (P3 or P6)"
  bad_header      | "expected a width and a height of at least 1, and a maximum value from 1 to 65535"
  cut_short       | "the picture has fewer pixels than its header says"
  bad_sample      | "a color value isn't a number from 0 to the header's maximum"
  extra_data      | "there is more data after the picture's last pixel"
}

// The part of the file that hasn't been read yet.
type Input { rest: [u8] }

// Stops before the line's end, which may be the byte that ends the header.
fn Input.skip_comment(edit self) {
  if @rest.starts_with("#") { @rest = @rest[@rest.find_in(line_ends) else @rest.size..] }
}

fn Input.skip_blanks(edit self) {
  loop {
    @rest = @rest[@rest.skip(0, whitespace)..]
    if not @rest.starts_with("#") { return }
    @skip_comment()
  }
}

fn Input.number(edit self) -> Int? {
  @skip_blanks()
  end = @rest.skip(0, digits)
  written = @rest[..end]
  @rest = @rest[end..]
  written.to_int()
}

fn Input.header_number(edit self) -> Int {
  if @number() is some(number) and number >= 1 { number } else { fail Problem.bad_header }
}

type MaxValue = Int where 1 <= it <= 65_535

// Scales a sample to the nearest of 0 to 255.
fn to_byte(sample: Int, max_value: MaxValue) -> u8 {
  if not 0 <= sample <= max_value { fail Problem.bad_sample }
  u8((sample * 255 + max_value / 2) / max_value)
}

fn Input.plain_samples(edit self, count: Size, max_value: MaxValue) -> List<u8> {
  var samples = List<u8>()
  for _ in 0..count {
    @skip_blanks()
    if @rest.is_empty() { fail Problem.cut_short }
    samples.push(to_byte(@number() else fail Problem.bad_sample, max_value))
  }

  samples
}

fn Input.raw_samples(edit self, count: Size, max_value: MaxValue) -> List<u8> {
  // Exactly one byte ends the header, since the first sample may look like whitespace too.
  @skip_comment()
  if not (@rest.first() is some(byte) and whitespace.has(byte)) { fail Problem.bad_header }

  sample_size = if max_value < 256 { 1 } else { 2 }
  raster = @rest.slice(1, 1 + count * sample_size) else fail Problem.cut_short
  @rest = @rest[1 + raster.size..]
  if max_value == 255 { return copy raster }

  var samples = List<u8>()
  for sample in raster.chunks(sample_size) {
    samples.push(to_byte(sample.be16(0) else Int(sample[0]), max_value))
  }

  samples
}

// Reads a plain (P3) or a raw (P6) picture, of any depth.
pub fn decode(file: [u8]) -> Picture {
  is_plain = file.starts_with("P3")
  if not (is_plain or file.starts_with("P6")) { fail Problem.not_ppm }

  var input = Input { rest: file[2..] }
  width = input.header_number()
  height = input.header_number()
  max_value = MaxValue.of(input.header_number()) else fail Problem.bad_header

  // A sample takes at least a byte, so a header can't make this allocate more than the file holds.
  if width > file.size / 3 / height { fail Problem.cut_short }
  count = width * height * 3
  samples = if is_plain {
    input.plain_samples(count, max_value)
  } else {
    input.raw_samples(count, max_value)
  }

  input.skip_blanks()
  if not input.rest.is_empty() { fail Problem.extra_data }
  Picture(width, height, samples)
}

// Writes a raw (P6) picture.
pub fn encode(image: Picture) -> List<u8> {
  claim result == "P6\n{image.width} {image.height}\n255\n".bytes + image.samples

  concat(["P6\n{image.width} {image.height}\n255\n", image.samples])
}
