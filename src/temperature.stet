// Reads a forecast's highs and lows, such as TX12/0814Z and TNM01/0806Z.

import ./calendar { Period, UnixTime, Window }

pub type Extreme = high | low

pub data Temperature { extreme: Extreme, celsius: i8, at: UnixTime }

// The valid period only dates the day, so the hour may be outside it.
pub fn Temperature.parse(group: [u8], valid: Period) -> Temperature? {
  if not group.starts_with("TX") and not group.starts_with("TN") { return none }
  is_below_zero = group.get(2) == 'M'
  rest = group[if is_below_zero { 3 } else { 2 }..]
  if rest.size != 8 or rest[2] != '/' or rest[7] != 'Z' { return none }

  degrees = try i8.of(try rest[..2].parse_digits(10))
  Temperature {
    extreme: if group[1] == 'X' { :high } else { :low },
    celsius: if is_below_zero { -degrees } else { degrees },
    at: try Window.around(valid.start).read_hour(rest[3..7]),
  }
}
