fn time_of(text: Str) -> Time { Time.read(text) else panic("that's a time") }

test "a time is read to the nanosecond" {
  expect time_of("00:00:00").nanos == 0
  expect time_of("01:02:03").nanos == 3_723_000_000_000
  expect time_of("23:59:59.999999999").nanos == 86_399_999_999_999
  expect time_of("00:00:00.000000001").nanos == 1
  expect time_of("00:00:00.5{"0".repeat(each(0..9))}").nanos == 500_000_000
}

test "anything else isn't a time" {
  expect Time.read(each("", "14:59", "9:30:00", "09:3:00", "09:30:0", "009:30:00")) is none
  expect Time.read(each("24:00:00", "23:60:00", "23:59:60", "+9:30:00", "09:-0:00")) is none
  expect Time.read(each("14.59:30", "14:59.30", "145930", "1é:59:30", "2027-01-07T14:59:30"))
    is none
  expect Time.read("14:59:30" + each(".", ".0000000000", ".+5", ".5.5", ",5", "0", "Z", " "))
    is none
}

test "a window has its start, and not its end" {
  window = Window.read("14:59:30-15:00:00") else panic("that's a window")
  expect window.has(time_of(each("14:59:30", "14:59:30.000", "14:59:59.999999999")))
  expect not window.has(time_of(each("14:59:29.999999999", "15:00:00", "15:00:00.0", "00:00:00")))
}

test "a window is two times, with the start before the end" {
  expect Window.read("15:00:00.09-15:00:00.1") is not none
  expect Window.read(each("15:00:00-15:00:00", "15:00:00-15:00:00.0", "23:00:00-01:00:00")) is none
  expect Window.read(each("", "-", "14:59:30", "14:59:30-", "-15:00:00", "14:59-15:00")) is none
  expect Window.read(each("14:59:30 - 15:00:00", "14:00:00-15:00:00-16:00:00")) is none
}

test "a window is read back from its text" (window: Window) {
  expect Window.read("{window}") == window
}
