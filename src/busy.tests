test "a clock time has two digits each for hours and minutes, up to 24:00" {
  minute = each(0..=1440)
  expect ClockTime.read("{ClockTime { minute }}") == ClockTime { minute }
}

expect ClockTime.read("09:45") == ClockTime { minute: 585 }

expect ["", "9:45", "09:5", "09:60", "24:01", "09.45", "+9:45", "09:-1", "09:45:00", "é:45"].all(
  text => ClockTime.read(text) is none
)
