// What a bulletin's times mean. These work back from a time to its text, with numbers of their own,
// so they don't share a slip in the readers or the windows.

part of calendar

// Whether this text, such as 3118/0124, is this valid period in a bulletin that arrived on this
// date. It starts from 25 days before the arrival to 2 days after, and lasts at most 36 hours.
pub spec fn spells_valid_period(text: [u8], period: Period, arrival: Date) -> Bool {
  spells_period(text, period, period.start)
    and period.end - period.start <= 36 * 3600
    and spells_time(text[..4], period.start, arrival.day_number() - 25)
}

// Whether this text is this period, in a forecast that starts at `start`.
pub spec fn spells_period(text: [u8], period: Period, start: Int) -> Bool {
  spells_period_from(text, period, first_day_near(start))
}

// Whether this text, such as 071830, is this time, in a forecast that starts at `start`.
pub spec fn spells_minute(text: [u8], at: Int, start: Int) -> Bool {
  text.size == 6 and spells_time(text, at, first_day_near(start))
}

// The same, for a day and an hour such as 0718.
pub spec fn spells_hour(text: [u8], at: Int, start: Int) -> Bool {
  text.size == 4 and spells_time(text, at, first_day_near(start))
}

// Four digits, a slash and four digits.
pub spec fn looks_like_period_spec(text: [u8]) -> Bool {
  text.size == 9 and every at, c in text {
    if at == 4 { c == '/' } else { '0' <= c <= '9' }
  }
}

// A forecast mentions dates from 13 days before its first day to 14 days after.
spec fn first_day_near(start: Int) -> Int { start.floor_div(86_400) - 13 }

spec fn spells_period_from(text: [u8], period: Period, first_day: Int) -> Bool {
  text.size == 9
    and text[4] == '/'
    and spells_time(text[..4], period.start, first_day)
    and spells_time(text[5..], period.end, first_day)
}

// Whether the text gives this time's day of the month, hour and any minute, and its date is among
// the 28 from `first_day`.
spec fn spells_time(text: [u8], at: Int, first_day: Int) -> Bool {
  if not is_stamp(text) { return false }
  midnight = at - number_at(text, 2) * 3600 - number_at(text, 4) * 60
  date = DayNumber.of(midnight.floor_div(86_400)) else return false
  midnight == date * 86_400
    and first_day <= date < first_day + 28
    and Date.from_day_number(date).day == number_at(text, 0)
}

pub spec fn is_stamp(text: [u8]) -> Bool {
  (text.size == 4 or text.size == 6)
    and every c in text { '0' <= c <= '9' }
    and number_at(text, 4) < 60
    and number_at(text, 2) * 60 + number_at(text, 4) <= 24 * 60
}

// The two digits at this position, or 0 past the end of the text.
pub spec fn number_at(text: [u8], at: Int) -> Int {
  if 0 <= at < text.size - 1 { (Int(text[at]) - 48) * 10 + Int(text[at + 1]) - 48 } else { 0 }
}
