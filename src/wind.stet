// Reads a wind group, such as 27015G25KT.

// Speeds are in knots, rounded to the nearest if the bulletin used another unit. Calm is 0 knots.
pub data Wind {
  // Where it blows from, clockwise from true north. None if it's variable or calm.
  degrees: u16?,
  knots: u16,
  gust_knots: u16? = none,
  // The gust, or the speed if there's no gust, is more than the number given, as in P99KT.
  is_off_scale: Bool = false,
}

table Unit          | suffix: Str | meters_per_hour: u16 {
  knots             | "KT"        | 1852
  meters_per_second | "MPS"       | 3600
  km_per_hour       | "KMH"       | 1000
}

pub fn Wind.parse(group: [u8]) -> Wind? {
  unit = try Unit.all.first_where(unit => group.ends_with(unit.suffix))
  numbers = try group.strip_suffix(unit.suffix)
  if numbers.size < 3 { return none }

  degrees: u16? = if numbers[..3] == "VRB" { none } else { try parse_degrees(numbers[..3]) }
  (speed, gust) = numbers[3..].cut('G')
  highest = gust else speed
  is_off_scale = highest.starts_with("P")
  top_knots = try parse_knots(highest.strip_prefix("P") else highest, unit)
  if gust is none {
    return Wind {
      degrees: if top_knots > 0 { degrees } else { none },
      knots: top_knots,
      is_off_scale,
    }
  }

  // A gust that's below the mean speed shows that a digit was garbled.
  knots = try parse_knots(speed, unit)
  if top_knots < knots { return none }
  Wind { degrees, knots, gust_knots: top_knots, is_off_scale }
}

// Whether these are a wind with a space before one of its digits, as 1801 and 5KT are.
pub fn Wind.is_split(first: [u8], rest: [u8]) -> Bool {
  rest.first() is some('0'..='9') and Wind.parse(concat([first, rest])) is not none
}

fn parse_degrees(digits: [u8]) -> u16? { u16.of(try digits.parse_digits_max(10, 360)) }

fn parse_knots(digits: [u8], unit: Unit) -> u16? {
  if not 2 <= digits.size <= 3 { return none }
  speed = try u16.of(try digits.parse_digits(10))
  u16.of((Int(speed) * unit.meters_per_hour + 926) / 1852)
}
