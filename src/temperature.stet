// Reads a forecast's highs and lows, such as TX12/0814Z and TNM01/0806Z.

part temperature_rules

import ./calendar { Period, UnixTime, Window, spells_hour }
import ./groups { Verdicts }

pub type Extreme = high | low

pub data Temperature { extreme: Extreme, celsius: i8, at: UnixTime }

// The valid period only dates the day, so the hour may be outside it.
pub fn Temperature.parse(group: [u8], valid: Period) -> Temperature? {
  claim if result is some(found) { found.at % 3600 == 0 }
  claim every written: Temperature {
    (result == written) == spells_temperature(group, written, valid)
  }

  if not group.starts_with("TX") and not group.starts_with("TN") { return none }
  is_below_zero = group.get(2) == 'M'
  rest = group[if is_below_zero { 3 } else { 2 }..]
  if rest.size != 8 or rest[2] != '/' or rest[7] != 'Z' { return none }

  degrees = try i8.of(try rest[..2].parse_digits(10))
  Temperature {
    extreme: if group[1] == 'X' { :high } else { :low },
    celsius: if is_below_zero { -degrees } else { degrees },
    at: try Window.around(valid.start).read_hour(rest[3..7]),
  }
}

// Picks the temperatures out of the groups that the sections passed over as unknown. Coming second,
// it can't change how a section is read, and never sees a note or a section that was left out.
pub fn read_temperatures(
  words: [[u8]],
  start: Size,
  valid: Period,
  edit verdicts: Verdicts,
) -> List<Temperature> {
  require start <= words.size <= verdicts.size()
  spec unknowns = old verdicts.unknown()

  claim verdicts.differ_only_in(old verdicts, start, words.size)
  claim every at in start..words.size {
    unknowns[at] or verdicts.reported()[at] == (old verdicts).reported()[at]
  }

  claim are_temperatures_of(result, words, start, words.size, valid, unknowns, verdicts.reported())
  claim every found in result { found.at % 3600 == 0 }

  var temperatures = List<Temperature>()
  for at in start..words.size {
    invariant verdicts.differ_only_in(old verdicts, start, at)

    invariant are_temperatures_of(
      temperatures,
      words,
      start,
      at,
      valid,
      unknowns,
      verdicts.reported(),
    )

    if not verdicts.is_unknown(at) { continue }
    found = Temperature.parse(words[at], valid) else continue

    // The timeline has no hour to put this one on, so it stays reported.
    if not valid.start <= found.at < valid.end { continue }

    if celsius_at(temperatures, found.extreme, found.at) is none {
      temperatures.push(found)
      verdicts.accept(at, at + 1)
    } else {
      verdicts.reject(at, at + 1, :conflicting)
    }
  }

  temperatures
}

// Returns the high or the low for the hour that starts at this time.
pub fn celsius_at(temperatures: [Temperature], extreme: Extreme, at: UnixTime) -> i8? {
  temperatures.first_where(found => found.extreme == extreme and found.at == at)?.celsius
}
