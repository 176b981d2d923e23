// Times of day, and the closing window whose trades settle the months.

const nanos_per_second = 1_000_000_000
const seconds_per_day = 86_400

// std's TimeOfDay stops at milliseconds, and a trade's time may have nine places.
pub data Time { nanos: Nanos }
type Nanos = Int where 0 <= it < seconds_per_day * nanos_per_second  // since midnight

pub Time is Shown, FromText {
  misfit = "must be HH:MM:SS, with up to nine decimal places"

  fn text(self) -> Text {
    seconds = @nanos / nanos_per_second
    parts = [seconds / 3600, seconds / 60 % 60, seconds % 60].map(part => part.zero_pad(2))
    "{parts.join(":")}.{(@nanos % nanos_per_second).zero_pad(9)}"
  }

  fn read(text: Str) -> Time? { parse_time(text.bytes) }
}

fn parse_time(bytes: [u8]) -> Time? {
  claim (result is not none) == is_time(bytes)
  claim if result is some(time) { time.nanos == nanos_in(bytes) }

  if bytes.size < 8 or bytes[2] != ':' or bytes[5] != ':' { return none }
  hour = try bytes[0..2].parse_digits(10)
  minute = try bytes[3..5].parse_digits(10)
  second = try bytes[6..8].parse_digits(10)
  if hour > 23 or minute > 59 or second > 59 { return none }

  fraction = try parse_fraction(bytes[8..])
  Time { nanos: (hour * 3600 + minute * 60 + second) * nanos_per_second + fraction }
}

// Reads what follows the seconds, as nanoseconds.
fn parse_fraction(bytes: [u8]) -> Int? {
  claim if result is some(nanos) { nanos == nanos_after(bytes, 0) } by { cases bytes.size }

  if bytes.is_empty() { return 0 }
  if bytes[0] != '.' or bytes.size > 10 { return none }
  digits = bytes[1..]
  (try digits.parse_digits(10)) * 10.pow(9 - digits.size)
}

spec fn is_time(bytes: [u8]) -> Bool {
  (bytes.size == 8 or (10 <= bytes.size <= 18 and bytes[8] == '.'))
    and bytes[2] == ':'
    and bytes[5] == ':'
    and (every i in 0..bytes.size { i is 2 | 5 | 8 or bytes[i] is '0'..='9' })
    and pair_at(bytes, 0) <= 23
    and pair_at(bytes, 3) <= 59
    and pair_at(bytes, 6) <= 59
}

spec fn nanos_in(bytes: [u8]) -> Int {
  seconds = (pair_at(bytes, 0) * 60 + pair_at(bytes, 3)) * 60 + pair_at(bytes, 6)
  seconds * 1_000_000_000 + nanos_after(bytes, 8)
}

// The digits after the point are read as if they were padded to nine with zeros.
spec fn nanos_after(bytes: [u8], point: Int) -> Int {
  triple_at(bytes, point + 1) * 1_000_000
    + triple_at(bytes, point + 4) * 1000
    + triple_at(bytes, point + 7)
}

spec fn digit_at(bytes: [u8], i: Int) -> Int { Int(bytes.get(i) else '0') - '0' }
spec fn pair_at(bytes: [u8], i: Int) -> Int { digit_at(bytes, i) * 10 + digit_at(bytes, i + 1) }
spec fn triple_at(bytes: [u8], i: Int) -> Int { pair_at(bytes, i) * 10 + digit_at(bytes, i + 2) }

pub data Window { start: Time, end: Time } where start.nanos < end.nanos

pub Window is Shown, FromText {
  misfit = "must be START-END, such as 14:59:30-15:00:00, with START before END"

  fn text(self) -> Text { "{@start}-{@end}" }

  fn read(text: Str) -> Window? {
    (first, second) = text.cut('-')
    start = try Time.read(first)
    end = try Time.read(try second)
    if start.nanos < end.nanos { Window { start, end } } else { none }
  }
}

pub fn Window.has(self, time: Time) -> Bool { @start.nanos <= time.nanos < @end.nanos }
