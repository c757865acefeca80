// Compares the decoder with a model that plays a forecast through, half an hour at a time.

import ../taf { Arrival, decode }
import ../src/conditions { Conditions }

// The forecast covers the eight hours from 20:00 on 28 February 2027.
type HalfHour = Int where 0 <= it < 16
type StartHour = Int where 0 <= it < 8
type Length = Int where 1 <= it <= 4

// Which of wind, visibility, weather and cloud a section names.
type Named = [Bool; 4]

type Change =
  | from(HalfHour, Named)
  | becoming(StartHour, Length, Named)
  | temporary(StartHour, Length, Named)

// Each section's values are made from its number, so a value shows which section it came from.
// The opening conditions are number 1, and 0 means that there's no value.
type Sources = [Int; 4]

const weather_codes = ["DZ", "RA", "SN", "SG", "IC", "PL", "GR", "GS", "UP", "BR", "FG", "FU", "VA"]

fn groups(number: Int, named: Named) -> Text {
  all: List<Text> = [
    "270{number.zero_pad(2)}KT",
    number.zero_pad(4),
    weather_codes[number - 1],
    "BKN{number.zero_pad(3)}",
  ]

  [0, 1, 2, 3].filter(element => named[element]).map(element => all[element]).join(" ")
}

fn sources_of(conditions: Conditions) -> Sources {
  weather = conditions.weather.first().map(first => Int(first.phenomena[0]) + 1)
  cloud = if conditions.sky is some(:layers([layer])) { Int(layer.feet else 0) / 100 } else { 0 }
  [
    Int(conditions.wind?.knots else 0),
    Int(conditions.visibility?.meters else 0),
    weather else 0,
    cloud,
  ]
}

fn stamp(hour: Int) -> Text {
  if hour < 4 { "28{20 + hour}" } else { "010{hour - 4}" }
}

fn written(number: Int, change: Change) -> Text {
  match change {
    :from(half, named) => "FM{stamp(half / 2)}{(half % 2 * 30).zero_pad(2)} {groups(number, named)}"
    :becoming(start, length, named) =>
      "BECMG {stamp(start)}/{stamp(start + length)} {groups(number, named)}"
    :temporary(start, length, named) =>
      "TEMPO {stamp(start)}/{stamp(start + length)} {groups(number, named)}"
  }
}

fn overlay(base: Sources, number: Int, named: Named) -> Sources {
  var sources = base
  for element in 0..4 {
    if named[element] { sources[element] = number }
  }

  sources
}

// Returns each hour's prevailing conditions, followed by its possible ones.
fn model(opening: Named, changes: [Change]) -> List<List<Sources>> {
  var now = overlay([0; 4], 1, opening), running = Set<Int>(), hours = List<List<Sources>>()
  for half in 0..16 {
    for index, change in changes {
      if change is :becoming(start, length, named)
          and (start + length) * 2 == half
          and running.has(index) {
        now = overlay(now, index + 2, named)
      }
    }

    for index, change in changes {
      if change is :from(start, named) and start == half {
        now = overlay([0; 4], index + 2, named)
        running.retain(other => other > index)
      }
    }

    for index, change in changes {
      if change is :becoming(start, length, _) | :temporary(start, length, _) {
        if start * 2 == half { running.add(index) }
        if (start + length) * 2 == half { _ = running.swap_remove(index) }
      }
    }

    if half % 2 == 1 { continue }
    var hour: List<Sources> = [now], base = now
    for index, change in changes {
      match change {
        :from(start, named) => if start == half + 1 {
          base = overlay([0; 4], index + 2, named)
          hour.push(base)
        }
        :becoming(_, _, named) | :temporary(_, _, named) => if running.has(index) {
          hour.push(overlay(base, index + 2, named))
        }
      }
    }

    hours.push(hour)
  }

  hours
}

test "the timeline agrees with the model" (opening: Named, drawn: List<Change>) {
  // There are only so many kinds of weather to tell the sections apart by.
  changes = drawn.first_items(weather_codes.size - 1)
  var text = "TAF EDDF 281900Z 2820/0104 {groups(1, opening)}"
  for index, change in changes { text.add("\n  {written(index + 2, change)}") }

  forecast = decode(text, Arrival { year: 2027, month: 2, day: 28 })
  expect forecast.unread.is_empty()

  decoded = forecast.hours.map(hour => {
    var all: List<Sources> = [sources_of(hour.prevailing)]
    for option in hour.possible { all.push(sources_of(option.conditions)) }
    all
  })

  expect decoded == model(opening, changes)
}
