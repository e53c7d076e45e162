test parse {
  "00:00:01"                    => LogTime { form: :clock, time: 1_000_000 }
  "23:59:59.25"                 => LogTime { form: :clock, time: 86_399_250_000 }
  "1970-01-02 00:00:00"         => LogTime { form: :local, time: 86_400_000_000 }
  "1970-01-01T00:00:00.0000019" => LogTime { form: :local, time: 1 }
  "1970-01-01T01:00:02+01:00"   => LogTime { form: :zoned, time: 2_000_000 }
  "1969-12-31 23:59:59Z"        => LogTime { form: :zoned, time: -1_000_000 }
  "9999-12-31 23:59:59"         => LogTime { form: :local, time: 253_402_300_799_000_000 }
}

test "what isn't an exact time is refused" {
  expect parse(each("", "08:15", "8:15:00", "24:00:00", "08:15:00 PM", "08:15:00Z")) is none
  expect parse(each("2027-01-07", "2027-02-30 08:15:00", "01/07/2027 08:15:00")) is none
}
