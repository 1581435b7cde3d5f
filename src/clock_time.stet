// A time in the invented day, to the minute. JSON has it as "08:30".

pub type Minutes = Int where 0 <= it <= 1440

// `minutes` counts from midnight. The end of the day is 24:00.
pub data ClockTime { minutes: Minutes }

pub fn ClockTime.hour(self) -> Int { @minutes / 60 }

pub ClockTime is Shown {
  fn text(self) -> Text { "{@hour().zero_pad(2)}:{(@minutes % 60).zero_pad(2)}" }
}

pub ClockTime is FromText {
  misfit = "must be a time from 00:00 to 24:00"

  fn read(text: Str) -> ClockTime? {
    (before, after) = text.cut(':')
    (hour, minute) = (try two_digits(before), try two_digits(try after))
    if minute >= 60 { return none }
    ClockTime { minutes: try Minutes.of(Int(hour) * 60 + minute) }
  }
}

fn two_digits(text: Str) -> u8? {
  if text.size != 2 { return none }
  u8.of(try text.to_u64())
}
