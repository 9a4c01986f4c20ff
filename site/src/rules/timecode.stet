// Reads and writes times. Every time in this program is a whole number of seconds.

pub const seconds_per_hour = 3600
pub const seconds_per_day = 24 * seconds_per_hour

// Nothing in a news hour is planned to last longer than the hour.
pub type Length = Int where 0 <= it <= seconds_per_hour

// Writes a length as minutes and seconds, such as "1:05".
pub fn length(seconds: Int) -> Text {
  require seconds >= 0

  "{seconds / 60}:{(seconds % 60).zero_pad(2)}"
}

// Writes a gain or a loss of time, such as "+0:20".
pub fn signed(seconds: Int) -> Text {
  sign = if seconds > 0 { "+" } else if seconds < 0 { "−" } else { "" }
  "{sign}{length(seconds.abs())}"
}

// Says how far a programme is from ending on the hour, such as "0:20 over".
pub fn over_or_under(over: Int) -> Text {
  if over == 0 { return "On time" }
  "{length(over.abs())} {if over > 0 { "over" } else { "under" }}"
}

// Says how far from its time a fixed story is reached, such as "0:15 early".
pub fn early_or_late(over: Int) -> Text {
  if over == 0 { return "on time" }
  "{length(over.abs())} {if over > 0 { "late" } else { "early" }}"
}

// Writes the time of day that's this many seconds after midnight, or before it if it's negative.
pub fn time_of_day(seconds: Int) -> Text {
  today = seconds.floor_mod(seconds_per_day)
  [today / seconds_per_hour, today / 60 % 60, today % 60].map(part => part.zero_pad(2)).join(":")
}

// Reads a length that's typed as "1:30", or in seconds as "90".
pub fn parse_length(typed: Str) -> Length? {
  (first, rest) = typed.trim().cut(':')
  leading = try Length.of(try first.parse_digits(10))
  after_colon = rest else return leading
  Length.of(leading * 60 + try parse_sixtieths(after_colon))
}

// Reads a time of day that's typed as "17:52:45" or "17:52", as seconds after midnight.
pub fn parse_time_of_day(typed: Str) -> Int? {
  (first, rest) = typed.trim().cut(':')
  (second, third) = (try rest).cut(':')
  hours = try first.parse_digits(10)
  if first.size > 2 or hours >= 24 { return none }
  hours * seconds_per_hour
    + 60 * (try parse_sixtieths(second))
    + (try parse_sixtieths(third else "00"))
}

// Minutes or seconds that follow a colon have two digits.
fn parse_sixtieths(digits: Str) -> Int? {
  number = try digits.parse_digits(10)
  if digits.size == 2 and number < 60 { number } else { none }
}
