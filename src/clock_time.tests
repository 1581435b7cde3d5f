test "every time reads back from its text" {
  for minutes in 0..=1440 {
    time = ClockTime { minutes }
    expect ClockTime.read("{time}") == time
  }
}

expect ClockTime.read("08:30") == ClockTime { minutes: 510 }
expect ClockTime.read(each("", "8:30", "08:60", "24:01", "+8:30", "08:30:00", "0830")) is none
