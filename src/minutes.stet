// Story time, which is counted in whole minutes from the start of the campaign.

const hour = 60
const day = 24 * hour

// A million days. No story gets there, and it keeps every sum of times in range.
pub const last_minute = 1_000_000 * day

pub type Minute = Int where 0 <= it <= last_minute

// Writes a minute as `1:05`, or after the first day as `2d01:05`.
pub fn minute_text(minute: Minute) -> Text {
  (days, hours, rest) = (minute / day, minute % day / hour, minute % hour)
  if days == 0 { return "{hours}:{rest.zero_pad(2)}" }
  "{days}d{hours.zero_pad(2)}:{rest.zero_pad(2)}"
}

expect minute_text(0) == "0:00"
expect minute_text(1439) == "23:59"
expect minute_text(2945) == "2d01:05"
