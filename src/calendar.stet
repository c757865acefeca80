// Turns a bulletin's bare day numbers into times. All times are in UTC.

part calendar_rules

import time { Date, DayNumber }

// Seconds since the start of 1970, as in C's time_t. The range is the years 0 to 9999.
pub type UnixTime = Int where -62_167_219_200 <= it < 253_402_300_800

// A stretch of time that includes its start but not its end.
pub data Period { start: UnixTime, end: UnixTime } where start < end

pub const seconds_per_hour = 3600
const seconds_per_day = 86_400

// A time as a bulletin writes it, with no month or year. Hour 24 is the end of the day.
pub data Stamp { day: u8, hour: u8, minute: u8 }

// Reads a day and an hour, as in 0718, or those and a minute, as in 071830.
pub fn Stamp.parse(text: [u8]) -> Stamp? {
  claim (result is not none) == is_stamp(text)
  claim if result is some(stamp) {
    stamp.day == number_at(text, 0)
      and stamp.hour == number_at(text, 2)
      and stamp.minute == number_at(text, 4)
  }

  if text.size != 4 and text.size != 6 { return none }
  day = try two_digits(text[..2])
  hour = try two_digits(text[2..4])
  minute = if text.size == 6 { try two_digits(text[4..]) } else { 0 }
  if minute > 59 or hour > 24 or (hour == 24 and minute > 0) { return none }
  Stamp { day, hour, minute }
}

fn two_digits(text: [u8]) -> u8? {
  require text.size == 2
  claim (result is not none) == ('0' <= text[0] <= '9' and '0' <= text[1] <= '9')
  claim if result is some(number) { number == number_at(text, 0) }

  u8.of(try text.parse_digits(10))
}

// A run of 28 days. No month is shorter than that, so no day number comes twice in one.
pub type Window { first: Int } where -1_000_000 <= first <= 3_000_000

// The days on which a forecast that arrived on this date may start. It may have been held up for
// weeks, but can't be far ahead: one day for a forecast that's issued before midnight, and one for
// a caller whose date is behind UTC's.
pub fn Window.for_arrival(arrival: Date) -> Window { Window { first: arrival.day_number() - 25 } }

// The days that a forecast which starts at this time may mention.
pub fn Window.around(start: UnixTime) -> Window {
  Window { first: start.floor_div(seconds_per_day) - 13 }
}

// Returns the date in the window that has this day of the month.
fn Window.find_day(self, day: Int) -> DayNumber? {
  claim if result is some(found) {
    @first <= found < @first + 28 and Date.from_day_number(found).day == day
  }

  claim if result is none {
    every date: DayNumber {
      if @first <= date < @first + 28 { Date.from_day_number(date).day != day }
    }
  }

  for offset in 0..28 {
    date = DayNumber.of(@first + offset) else continue
    if Date.from_day_number(date).day == day { return date }
  }

  none
}

pub fn Window.resolve(self, stamp: Stamp) -> UnixTime? {
  // Whichever date in the window was meant, that's the one that's found.
  claim every meant: DayNumber {
    if @first <= meant < @first + 28 and Date.from_day_number(meant).day == stamp.day {
      at = meant * 86_400 + stamp.hour * 3600 + stamp.minute * 60
      if result is some(found) { found == at } else { at >= 253_402_300_800 }
    }
  }

  date = try @find_day(stamp.day)
  UnixTime.of(date * seconds_per_day + Int(stamp.hour) * seconds_per_hour + Int(stamp.minute) * 60)
}

// Reads a time such as 071830.
pub fn Window.read_time(self, text: [u8]) -> UnixTime? {
  claim every at: UnixTime {
    (result == at) == (text.size == 6 and spells_time(text, at, @first))
  }

  if text.size == 6 { @resolve(try Stamp.parse(text)) } else { none }
}

// Reads a day and an hour, such as 0718.
pub fn Window.read_hour(self, text: [u8]) -> UnixTime? {
  claim if result is some(at) { at % 3600 == 0 }
  claim every at: UnixTime {
    (result == at) == (text.size == 4 and spells_time(text, at, @first))
  }

  if text.size == 4 { @resolve(try Stamp.parse(text)) } else { none }
}

// Reads a period such as 3118/0124, which is none unless it ends after it starts.
pub fn Window.read_period(self, text: [u8]) -> Period? {
  claim if result is some(period) { period.is_whole_hours() }
  claim every period: Period {
    (result == period) == spells_period_from(text, period, @first)
  }

  if not looks_like_period(text) { return none }
  start = try @resolve(try Stamp.parse(text[..4]))
  end = try @resolve(try Stamp.parse(text[5..]))
  if start < end { Period { start, end } } else { none }
}

// Real forecasts run for up to 30 hours, so one that's much longer has a wrong digit in its period.
const max_valid_hours = 36

// Reads a forecast's valid period. The arrival date places its start, and the start places its end.
pub fn read_valid_period(text: [u8], arrival: Date) -> Period? {
  claim if result is some(period) { period.is_whole_hours() }
  claim every period: Period {
    (result == period) == spells_valid_period(text, period, arrival)
  }

  if not looks_like_period(text) { return none }
  start = try Window.for_arrival(arrival).resolve(try Stamp.parse(text[..4]))
  period = try Window.around(start).read_period(text)
  if period.end - period.start <= max_valid_hours * seconds_per_hour { period } else { none }
}

// Whether the text has a period's shape, even if its numbers make no sense.
pub fn looks_like_period(text: [u8]) -> Bool {
  claim result == looks_like_period_spec(text)

  text.size == 9 and text[4] == '/' and is_digits(text[..4]) and is_digits(text[5..])
}

pub fn is_digits(text: [u8]) -> Bool { not text.is_empty() and text.all(c => c.is_digit()) }

pub fn Period.is_whole_hours(self) -> Bool {
  @start % seconds_per_hour == 0 and @end % seconds_per_hour == 0
}

pub fn Period.overlaps(self, other: Period) -> Bool { @start < other.end and other.start < @end }
