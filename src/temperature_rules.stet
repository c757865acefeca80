// How a forecast's temperatures stand to the groups that they were read from.

part of temperature

// Whether the group is written as this temperature is, in a forecast with this valid period.
pub spec fn spells_temperature(word: [u8], temperature: Temperature, valid: Period) -> Bool {
  opaque
  Temperature { extreme, celsius, at } = temperature
  slash = word.size - 6
  (slash == 4 or (slash == 5 and word[2] == 'M'))
    and word[0] == 'T'
    and word[1] == (if extreme is :high { 'X' } else { 'N' })
    and spells_degrees(
      word[slash - 2],
      word[slash - 1],
      if slash == 5 { 0 - Int(celsius) } else { Int(celsius) },
    )
    and word[slash] == '/'
    and spells_hour(word[slash + 1..slash + 5], at, valid.start)
    and word[slash + 5] == 'Z'
}

spec fn spells_degrees(tens: u8, ones: u8, degrees: Int) -> Bool {
  '0' <= tens <= '9' and '0' <= ones <= '9' and degrees == (Int(tens) - 48) * 10 + Int(ones) - 48
}

// Whether these are the temperatures of the groups from `start` up to `end`. `unknowns` says of
// each group whether its section was kept and made nothing of it.
pub spec fn are_temperatures_of(
  temperatures: [Temperature],
  words: [[u8]],
  start: Int,
  end: Int,
  valid: Period,
  unknowns: [Bool],
  reported: [Bool],
) -> Bool {
  0 <= start <= end <= words.size
    and end <= unknowns.size
    and end <= reported.size
    and have_no_clash(temperatures)
    // Each is written in an unknown group that isn't reported.
    and every temperature in temperatures {
      valid.start <= temperature.at < valid.end and any at in start..end {
        unknowns[at] and not reported[at] and spells_temperature(words[at], temperature, valid)
      }
    }
    // An unknown group that isn't reported is a temperature, and is among them.
    and every at in start..end {
      if unknowns[at] and not reported[at] {
        any temperature in temperatures { spells_temperature(words[at], temperature, valid) }
      }
    }
    and every at in start..end {
      every written: Temperature {
        if unknowns[at] and not reported[at] and spells_temperature(words[at], written, valid) {
          temperatures.has(written)
        }
      }
    }
    // One for an hour of the forecast is reported just when another has come first.
    and every at in start..end {
      every written: Temperature {
        if unknowns[at]
            and spells_temperature(words[at], written, valid)
            and valid.start <= written.at < valid.end {
          reported[at] == any earlier in start..at {
            unknowns[earlier]
              and not reported[earlier]
              and vies_with(words[earlier], written, valid)
          }
        }
      }
    }
}

spec fn vies_with(word: [u8], other: Temperature, valid: Period) -> Bool {
  any own: Temperature { spells_temperature(word, own, valid) and clash(own, other) }
}

pub spec fn have_no_clash(temperatures: [Temperature]) -> Bool {
  every later, temperature in temperatures {
    every earlier in 0..later { not clash(temperatures[earlier], temperature) }
  }
}

// Whether they're two highs, or two lows, for one hour.
spec fn clash(a: Temperature, b: Temperature) -> Bool { a.extreme == b.extreme and a.at == b.at }
