expect minute_text(0) == "0:00"
expect minute_text(1439) == "23:59"
expect minute_text(2945) == "2d01:05"
expect parse_minute("26:00") == 1560

test "a minute reads back" (minute: Minute) { expect parse_minute(minute_text(minute)) == minute }

test "a minute is written as on a clock" {
  expect parse_minute(each("", "90", "1:5", "1:60", ":30", "d1:00", "-1:00", "1000000d00:01"))
    is none
}

expect span_text(1590) == "1d2h30m"
expect span_text(60) == "1h"
expect parse_span("90m") == 90

test "a length of time reads back" (span: Span) { expect parse_span(span_text(span)) == span }

test "a length of time needs its units, in order, and has to be in range" {
  text =
    each("", "10", "0m", "m", "-5m", "5m1h", "1h30", "1.5h", "1000001d", "9223372036854775807d")
  expect parse_span(text) is none
}
