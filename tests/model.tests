// Compares the decoder with a model that plays a forecast through, half an hour at a time.

import ../taf { Arrival, decode }
import ../src/conditions { Conditions }
import ../src/groups { Reason }

// A forecast starts near the end of a month, at some hour of one of its last three days.
data Setting {
  year: Year,
  month: Month,
  hours_left_in_month: HoursLeft,
  length: ValidHours,
  days_late: DaysLate,
  // Whether a period that ends at midnight says hour 24 of the day before.
  uses_hour_24: Bool,
}

type Year = Int where 2023 <= it <= 2101
type Month = Int where 1 <= it <= 12
type HoursLeft = Int where 1 <= it <= 72
type ValidHours = Int where 1 <= it <= 36
type DaysLate = Int where -2 <= it <= 25

// Sections are placed from the start of the forecast, and wrap around to stay inside it.
type HalfHour = Int where 0 <= it < 72
type StartHour = Int where 0 <= it < 36
type Length = Int where 1 <= it <= 12

// Which of wind, visibility, weather and cloud a section names.
type Named = [Bool; 4]

type Change =
  | from(HalfHour, Named)
  | becoming(StartHour, Length, Named)
  | temporary(StartHour, Length, Named)

// A temperature, and the section that it's written at the end of. Both numbers wrap around.
data Reading { section: u8, hour: u8, is_high: Bool, celsius: Celsius }
type Celsius = Int where -99 <= it <= 99

// Each section's values are made from its number, so a value shows which section it came from.
// The opening conditions are number 1, and 0 means that there's no value.
type Sources = [Int; 4]

const weather_codes = ["DZ", "RA", "SN", "SG", "IC", "PL", "GR", "GS", "UP", "BR", "FG", "FU", "VA"]

fn groups(number: Int, named: Named) -> Text {
  all: List<Text> = [
    "270{number.zero_pad(2)}KT",
    number.zero_pad(4),
    weather_codes[number - 1],
    "BKN{number.zero_pad(3)}",
  ]

  [0, 1, 2, 3].filter(element => named[element]).map(element => all[element]).join(" ")
}

fn sources_of(conditions: Conditions) -> Sources {
  weather = conditions.weather.first().map(first => Int(first.phenomena[0]) + 1)
  cloud = if conditions.sky is some(:layers([layer])) { Int(layer.feet else 0) / 100 } else { 0 }
  [
    Int(conditions.wind?.knots else 0),
    Int(conditions.visibility?.meters else 0),
    weather else 0,
    cloud,
  ]
}

// The calendar is counted here by hand, without the library's.
fn days_in(year: Int, month: Int) -> Int {
  is_leap = year % 4 == 0 and (year % 100 != 0 or year % 400 == 0)
  [31, if is_leap { 29 } else { 28 }, 31, 30, 31, 30, 31, 31, 30, 31, 30, 31][month - 1]
}

// The start of the forecast, in hours from the start of its month.
fn Setting.first_hour(self) -> Int { days_in(@year, @month) * 24 - @hours_left_in_month }

fn Setting.unix_start(self) -> Int {
  var days = 0
  for year in 1970..@year { days += 337 + days_in(year, 2) }
  for month in 1..@month { days += days_in(@year, month) }
  (days * 24 + @first_hour()) * 3600
}

// The date that's this many days after the first of the month.
fn Setting.date(self, days: Int) -> Arrival {
  length = days_in(@year, @month)
  if days < length { return Arrival { year: @year, month: @month, day: days + 1 } }
  Arrival { year: @year + @month / 12, month: @month % 12 + 1, day: days - length + 1 }
}

fn Setting.stamp(self, hour: Int) -> Text {
  in_month = @first_hour() + hour
  "{@date(in_month / 24).day.zero_pad(2)}{(in_month % 24).zero_pad(2)}"
}

fn Setting.period(self, start: Int, length: Int) -> Text {
  end = start + length
  if @uses_hour_24 and (@first_hour() + end) % 24 == 0 {
    return "{@stamp(start)}/{@stamp(end - 1).first_bytes(2)}24"
  }

  "{@stamp(start)}/{@stamp(end)}"
}

fn Setting.fitted(self, change: Change) -> Change {
  match change {
    :from(half, named) => :from(half % (@length * 2), named)
    :becoming(start, length, named) => :becoming(start % @length, length, named)
    :temporary(start, length, named) => :temporary(start % @length, length, named)
  }
}

fn written(setting: Setting, number: Int, change: Change) -> Text {
  match change {
    :from(half, named) =>
      "FM{setting.stamp(half / 2)}{(half % 2 * 30).zero_pad(2)} {groups(number, named)}"
    :becoming(start, length, named) =>
      "BECMG {setting.period(start, length)} {groups(number, named)}"
    :temporary(start, length, named) =>
      "{temporary_markers[number % 4]} {setting.period(start, length)} {groups(number, named)}"
  }
}

const temporary_markers = ["TEMPO", "INTER", "PROB30", "PROB40 TEMPO"]

// From two hours before the forecast starts to an hour after it ends.
fn Setting.hour_of(self, reading: Reading) -> Int { Int(reading.hour) % (@length + 4) - 2 }

fn Setting.temperature(self, reading: Reading) -> Text {
  code = if reading.is_high { "TX" } else { "TN" }
  sign = if reading.celsius < 0 { "M" } else { "" }

  // It's spelled as the end of a period is, so that midnight may be hour 24.
  stamp = @period(@hour_of(reading) - 1, 1)
  "{code}{sign}{reading.celsius.abs().zero_pad(2)}/{stamp.last_bytes(4)}Z"
}

fn overlay(base: Sources, number: Int, named: Named) -> Sources {
  var sources = base
  for element in 0..4 {
    if named[element] { sources[element] = number }
  }

  sources
}

// Returns each hour's prevailing conditions, followed by its possible ones.
fn model(hour_count: Int, opening: Named, changes: [Change]) -> List<List<Sources>> {
  var now = overlay([0; 4], 1, opening), running = Set<Int>(), hours = List<List<Sources>>()
  for half in 0..hour_count * 2 {
    for index, change in changes {
      if change is :becoming(start, length, named)
          and (start + length) * 2 == half
          and running.has(index) {
        now = overlay(now, index + 2, named)
      }
    }

    for index, change in changes {
      if change is :from(start, named) and start == half {
        now = overlay([0; 4], index + 2, named)
        running.retain(other => other > index)
      }
    }

    for index, change in changes {
      if change is :becoming(start, length, _) | :temporary(start, length, _) {
        if start * 2 == half { running.add(index) }
        if (start + length) * 2 == half { _ = running.swap_remove(index) }
      }
    }

    if half % 2 == 1 { continue }
    var hour: List<Sources> = [now], base = now
    for index, change in changes {
      match change {
        :from(start, named) => if start == half + 1 {
          base = overlay([0; 4], index + 2, named)
          hour.push(base)
        }
        :becoming(_, _, named) | :temporary(_, _, named) => if running.has(index) {
          hour.push(overlay(base, index + 2, named))
        }
      }
    }

    hours.push(hour)
  }

  hours
}

fn expect_agreement(setting: Setting, opening: Named, drawn: [Change], readings: [Reading]) {
  // There are only so many kinds of weather to tell the sections apart by.
  changes = drawn.first_items(weather_codes.size - 1).map(change => setting.fitted(change))
  valid = setting.period(0, setting.length)
  var text = "TAF EDDF {setting.stamp(-1)}00Z {valid} {groups(1, opening)}"
  var celsius = Map<(Int, Bool), Int>(), unread = List<(Int, Reason)>()
  for section in 0..=changes.size {
    if section > 0 {
      text.add("\n  {written(setting, section + 1, changes[section - 1])}")
    }

    for reading in readings.filter(
      reading => Int(reading.section) % (changes.size + 1) == section
    ) {
      hour = setting.hour_of(reading)
      if not 0 <= hour < setting.length {
        unread.push((text.size + 1, :unknown))
      } else if celsius.has((hour, reading.is_high)) {
        unread.push((text.size + 1, :conflicting))
      } else {
        celsius[(hour, reading.is_high)] = reading.celsius
      }

      text.add(" {setting.temperature(reading)}")
    }
  }

  forecast = decode(text, setting.date(setting.first_hour() / 24 + setting.days_late))
  expect forecast.unread.map(group => (Int(group.offset), group.reason)) == unread
  expect forecast.header.issued == setting.unix_start() - 3600
  for index, hour in forecast.hours {
    expect hour.start == setting.unix_start() + index * 3600
    expect hour.high.map(high => Int(high)) == celsius.get((index, true))
    expect hour.low.map(low => Int(low)) == celsius.get((index, false))
  }

  decoded = forecast.hours.map(hour => {
    var all: List<Sources> = [sources_of(hour.prevailing)]
    for option in hour.possible { all.push(sources_of(option.conditions)) }
    all
  })

  expect decoded == model(setting.length, opening, changes)
}

test "the timeline agrees with the model" (
  setting: Setting,
  opening: Named,
  drawn: List<Change>,
  readings: List<Reading>,
) {
  expect_agreement(setting, opening, drawn, readings)
}

// The eight hours from 20:00 on 28 February 2027.
const february = Setting {
  year: 2027,
  month: 2,
  hours_left_in_month: 4,
  length: 8,
  days_late: 0,
  uses_hour_24: false,
}

test "it agrees on a short forecast, whose sections often meet" (
  opening: Named,
  drawn: List<Change>,
  readings: List<Reading>,
) {
  expect_agreement(february, opening, drawn, readings)
}

test "it agrees across the end of every month, however late the bulletin is" {
  setting = Setting {
    year: each(2027, 2028, 2100),
    month: each(1..=12),
    hours_left_in_month: 6,
    length: 30,
    days_late: each(-2, 0, 1, 25),
    uses_hour_24: each(false, true),
  }

  all = [true; 4]
  changes: List<Change> = [
    :temporary(2, 4, all),
    :becoming(5, 2, [true, false, true, false]),
    :from(17, all),
    :temporary(20, 10, [false, true, false, true]),
  ]

  expect_agreement(setting, all, changes, [
    Reading { section: 1, hour: 8, is_high: false, celsius: -3 },
    Reading { section: 4, hour: 22, is_high: true, celsius: 12 },
  ])
}
