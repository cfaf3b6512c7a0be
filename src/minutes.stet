// Story time, which is counted in whole minutes from the start of the campaign.

const hour = 60
const day = 24 * hour

// A million days. No story gets there, and it keeps every sum of times in range.
pub const last_minute = 1_000_000 * day

pub type Minute = Int where 0 <= it <= last_minute
pub type Span = Int where 1 <= it <= last_minute

// Writes a minute as `1:05`, or after the first day as `2d01:05`.
pub fn minute_text(minute: Minute) -> Text {
  (days, hours, rest) = (minute / day, minute % day / hour, minute % hour)
  if days == 0 { return "{hours}:{rest.zero_pad(2)}" }
  "{days}d{hours.zero_pad(2)}:{rest.zero_pad(2)}"
}

// Reads what `minute_text` writes. The hours may run over, as in `26:00`.
pub fn parse_minute(text: Str) -> Minute? {
  (days, time) = if text.cut('d') is (before, some(after)) { (before, after) } else { ("0", text) }
  (hours, some(digits)) = time.cut(':') else return none
  rest = try parse_count(digits)
  if digits.size != 2 or rest >= hour { return none }
  Minute.of((try parse_count(days)) * day + (try parse_count(hours)) * hour + rest)
}

const units: [(u8, Int)] = [('d', day), ('h', hour), ('m', 1)]

// Writes a length of time as `10m` or `1d2h30m`.
pub fn span_text(span: Span) -> Text {
  var text = "", rest = Int(span)
  for (letter, size) in units {
    if rest >= size { text.add("{rest / size}{Char(letter)}") }
    rest %= size
  }

  text
}

// Reads what `span_text` writes. Any unit may run over, as in `90m`.
pub fn parse_span(text: Str) -> Span? { Span.of(try parse_delay(text)) }

// Reads a length of time that may be `0m`.
pub fn parse_delay(text: Str) -> Minute? {
  var total = 0, rest = text
  for (letter, size) in units {
    (digits, some(after)) = rest.cut(letter) else continue
    total += (try parse_count(digits)) * size
    rest = after
  }

  if rest.is_empty() and not text.is_empty() { Minute.of(total) } else { none }
}

// The range keeps a count of days from overflowing when it's turned into minutes.
fn parse_count(digits: Str) -> Minute? { Minute.of(try digits.parse_digits(10)) }
