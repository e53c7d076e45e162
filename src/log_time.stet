// Reads the times in a door-reader log.
import time
import ./escort { Time }

// Times in different forms can't be compared, since one lacks the date or the offset of the other.
pub table Form | description: Str {
  clock        | "a time of day"
  local        | "a date and a time"
  zoned        | "a date and a time with an offset"
}

pub data LogTime { form: Form, time: Time }

// Reads 08:15:00, 2027-01-07 08:15:00 or 2027-01-07T08:15:00+01:00, with any fraction of a second.
pub fn parse(text: Str) -> LogTime? {
  stamp = text.replace(" ", "T")
  for (form, complete) in [
    (Form.zoned, stamp),
    (:local, "{stamp}Z"),
    (:clock, "1970-01-01T{stamp}Z"),
  ] {
    if time.parse(complete) is some(moment) { return LogTime { form, time: moment.micros() } }
  }

  none
}
