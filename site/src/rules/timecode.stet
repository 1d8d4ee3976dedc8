// Times as an editor writes them, such as 4:05 or 1:02:30.

pub fn format(seconds: Int) -> Text {
  (hours, minutes, rest) = (seconds / 3600, seconds / 60 % 60, (seconds % 60).zero_pad(2))
  if hours > 0 { "{hours}:{minutes.zero_pad(2)}:{rest}" } else { "{minutes}:{rest}" }
}

// Reads seconds, minutes and seconds, or all three. Only the first part may be 60 or more.
pub fn parse(text: Str) -> Int? {
  parts = text.trim().split(':').list()
  if parts.size > 3 { return none }

  var seconds = 0
  for i, part in parts {
    number = try part.parse_digits(10)
    if i > 0 and (part.size != 2 or number >= 60) { return none }
    seconds = try (try seconds.checked_mul(60)).checked_add(number)
  }

  seconds
}

expect [0, 245, 3750].map(format) == ["0:00", "4:05", "1:02:30"]
expect parse(" 90 ") == 90 and parse("75:00") == 4500

test "what isn't a time is refused" {
  text = each("", ":", "1:", "1:5", "1:60", "-1", "1.5", "1:00:00:00", "9223372036854775807:00")
  expect parse(text) is none
}

test "a time reads back" (seconds: u32) { expect parse(format(seconds)) == Int(seconds) }
