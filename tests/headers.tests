// Checks which airport and period are found when a header is unusual or damaged.

import ../taf { Arrival, decode }
import ./slips { garblings }

const arrival = Arrival { year: 2027, month: 1, day: 31 }

test "no slip in the issue time changes the forecast" {
  before = each("KJFK ", "TAF AMD KJFK ", "FTUS41 KOKX 311700 TAF K1G4 COR ")
  issued = each("311730Z", "311730")
  after = " 3118/0124 27010KT P6SM SKC TEMPO 0100/0102 RA="
  sound = decode(before + issued + after, arrival)
  for garbled in garblings(issued) {
    forecast = decode(concat([before, garbled, after]), arrival)
    expect forecast.header.station == sound.header.station and forecast.hours == sound.hours
  }
}
