import server/scenarios { run_command, write_file }
import ./main { inputs_named, one_visitor, refusal, with_sample, write_day }

test "plain and raw pictures read the same" {
  expected = Picture(2, 1, [10, 32, 35, 0, 128, 255])
  expect decode("P3 # a plan\n2 1\n#\r255\n10 32 35\t0 128 255\n") == expected

  // The first samples are a line feed, a space and a #, which mustn't be taken for more header.
  expect decode(concat([each("P6\n2 1\n255\n", "P6 2#w\n1 255#c\n"), expected.samples])) == expected
}

test "other depths are scaled to the nearest byte" {
  expect decode("P3 1 1 2 0 1 2").samples == [0, 128, 255]
  expect decode(concat(["P6 1 1 15\n", [0, 1, 15]])).samples == [0, 17, 255]
  expect decode(concat(["P6 1 1 65535\n", [0, 255, 128, 0, 255, 255]])).samples == [1, 128, 255]
}

test "a damaged picture is refused" {
  expect decode(each("", "P5 1 1 255\na", "\u{89}PNG")) fails :not_ppm
  expect decode(
    each("P6", "P3 0 1 255", "P3 1 -1 255", "P3 1 1 65536 0 0 0", "P6 1 1 255abc")
  ) fails :bad_header
  expect decode(each("P6 1 1 255\nab", "P6 1 1 256\nabc", "P3 1 1 255 0 0 ")) fails :cut_short
  expect decode("P6 9223372036854775807 9223372036854775807 255\nabc") fails :cut_short
  expect decode(each("P3 1 1 9 0 0 10", "P3 1 1 9 0 0 x", "P6 1 1 9\nabc")) fails :bad_sample
  expect decode(each("P6 1 1 255\nabcd", "P3 1 1 9 0 0 0 0")) fails :extra_data
}

expect encode(Picture(1, 2, copy "abcdef".bytes)) == "P6\n1 2\n255\nabcdef".bytes

type SmallSide = Int where 1 <= it <= 12

test "a picture reads back as it was written" (
  width: SmallSide,
  height: SmallSide,
  bytes: [u8; 7],
) {
  image = Picture(width, height, List.filled_by(width * height * 3, i => bytes[i % 7]))
  expect decode(encode(image)) == image
}

test "a plan that's a pixel short stops the run" with scenarios {
  with_sample(() => {
    write_day("time,badge,door\n09:00:00,V-1,Lab\n", one_visitor)
    write_file("plan", "P3\n4 3\n255\n" + "255 255 255\n".repeat(11))
    expect run_command("{inputs_named} --seconds 30")
      == refusal(1, "plan: the picture has fewer pixels than its header says")
  })
}
