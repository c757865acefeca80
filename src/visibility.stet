// Reads a visibility, in meters as in 0800, or in statute miles as in P6SM or 1 1/2SM.

pub type Bound = about | more_than | less_than

pub data Visibility {
  // Rounded to the nearest meter if the bulletin used miles.
  meters: u32,
  bound: Bound = :about,
  // The exact distance in sixteenths of a statute mile, if the bulletin used miles.
  mile_sixteenths: u16? = none,
}

// What 9999 and CAVOK stand for.
pub const unlimited = Visibility { meters: 10_000, bound: :more_than }

pub fn Visibility.parse(group: [u8]) -> Visibility? {
  if group.strip_suffix("SM") is some(miles) { return parse_miles(miles) }
  if group.size != 4 { return none }
  match try group.parse_digits(10) {
    9999 => unlimited
    0 => Visibility { meters: 50, bound: :less_than }
    meters => Visibility { meters: try u32.of(meters) }
  }
}

// Reads a distance that's written as two groups, such as 1 and 1/2SM.
pub fn Visibility.parse_pair(whole: [u8], fraction: [u8]) -> Visibility? {
  if whole.size != 1 { return none }
  sixteenths = try parse_fraction(try fraction.strip_suffix("SM"))
  in_miles(Int(try small_number(whole)) * 16 + sixteenths, :about)
}

fn parse_miles(text: [u8]) -> Visibility? {
  if text.strip_prefix("P") is some(rest) { return in_miles(try parse_distance(rest), :more_than) }
  if text.strip_prefix("M") is some(rest) { return in_miles(try parse_distance(rest), :less_than) }
  in_miles(try parse_distance(text), :about)
}

fn parse_distance(text: [u8]) -> u16? {
  if text.has('/') { parse_fraction(text) } else { u16(try small_number(text)) * 16 }
}

// Only a proper fraction is read, since 11/2 is more likely to be 1 1/2 than five and a half.
fn parse_fraction(text: [u8]) -> u16? {
  (above, below) = text.cut('/')
  numerator = try small_number(above)
  denominator = try small_number(try below)
  if denominator is not 2 | 4 | 8 | 16 or not 0 < numerator < denominator { return none }
  u16(numerator) * 16 / denominator
}

fn small_number(digits: [u8]) -> u8? {
  if digits.size <= 2 { u8.of(try digits.parse_digits(10)) } else { none }
}

fn in_miles(sixteenths: Int, bound: Bound) -> Visibility? {
  exact = try u16.of(sixteenths)

  // A sixteenth of a mile is 100.584 meters.
  Visibility { meters: u32((Int(exact) * 100_584 + 500) / 1000), bound, mile_sixteenths: exact }
}
