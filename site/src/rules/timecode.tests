test "lengths are written as minutes and seconds" {
  expect [0, 9, 65, 3600].map(length) == ["0:00", "0:09", "1:05", "60:00"]
  expect [-61, 0, 1].map(signed) == ["−1:01", "0:00", "+0:01"]
  expect [-1, 0, 61].map(over_or_under) == ["0:01 under", "On time", "1:01 over"]
  expect [-1, 0, 61].map(early_or_late) == ["0:01 early", "on time", "1:01 late"]
}

test "the time of day wraps round midnight" {
  expect time_of_day(18 * 3600 - 1) == "17:59:59"
  expect time_of_day(-900) == "23:45:00"
  expect time_of_day(24 * 3600 + 61) == "00:01:01"
}

test "a length can be typed with a colon or in seconds" {
  expect parse_length(" 1:30 ") == 90
  expect parse_length("90") == 90
}

test "a length that's unclear or longer than an hour is refused" {
  typed =
    each("", ":", "1:", ":30", "1:5", "1:60", "-5", "1:-5", "1.30", "1:00:00", "60:01", "3601")
  expect parse_length(typed) is none
  expect parse_length("9223372036854775807:00") is none
}

test "every length reads back as it was written" {
  for seconds in 0..=3600 { expect parse_length(length(seconds)) == seconds }
}

test "a time of day can be typed with or without its seconds" {
  expect parse_time_of_day(" 17:52:45 ") == 17 * 3600 + 52 * 60 + 45
  expect parse_time_of_day("5:52") == 5 * 3600 + 52 * 60
}

test "a time of day that no clock shows is refused" {
  typed = each(
    "",
    "17",
    "17:",
    "17:52:",
    ":52:45",
    "17:5:45",
    "17:52:4",
    "17:60:00",
    "17:52:60",
    "24:00:00",
    "-1:52:45",
    "17:52:45:00",
    "17.52.45",
    "9223372036854775807:00:00",
  )
  expect parse_time_of_day(typed) is none
}
