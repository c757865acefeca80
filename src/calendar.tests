import time

fn valid(text: Str, arrival: Str) -> Text {
  date = Date.parse(arrival) else panic("the test gives a real date")
  period = read_valid_period(text, date) else return "none"
  "{shown(period.start)} to {shown(period.end)}"
}

fn shown(at: UnixTime) -> Text { time.format(Moment.from_seconds(at)).first_bytes(13) }

expect valid("0718/0824", "2027-01-07") == "2027-01-07T18 to 2027-01-09T00"

test "a period crosses the end of a month of any length" {
  expect valid("3118/0124", "2027-01-31") == "2027-01-31T18 to 2027-02-02T00"
  expect valid("3018/0118", "2027-04-30") == "2027-04-30T18 to 2027-05-01T18"
  expect valid("2818/0118", "2027-02-28") == "2027-02-28T18 to 2027-03-01T18"
  expect valid("2821/0103", "2028-02-28") == "2028-02-28T21 to 2028-03-01T03"
  expect valid("3118/0118", "2026-12-31") == "2026-12-31T18 to 2027-01-01T18"
}

test "a bulletin may arrive in the month before or after its start" {
  expect valid("0100/0206", "2026-12-31") == "2027-01-01T00 to 2027-01-02T06"
  expect valid("3118/0118", "2027-01-01") == "2026-12-31T18 to 2027-01-01T18"
  expect valid("3124/0106", "2027-01-31") == "2027-02-01T00 to 2027-02-01T06"
  expect valid("1306/1406", "2027-01-07") == "2026-12-13T06 to 2026-12-14T06"
}

test "a day that no nearby month has isn't guessed at" {
  expect valid("2918/0118", "2027-02-28") == "none"
  expect valid("3018/3118", "2027-04-30") == "none"
  expect valid("1006/1106", "2027-01-07") == "none"
}

test "a period that runs backward or is malformed is refused" {
  text =
    each("0718/0618", "0718/0718", "0724/0800", "0725/0806", "0018/0118", "0718/3218", "718/0818")
  expect valid(text, each("2027-01-07", "2027-02-07")) == "none"
}

test "a start may be from 25 days before the arrival to 2 days after" {
  expect valid("0606/0612", "2027-01-31") == "2027-01-06T06 to 2027-01-06T12"
  expect valid("0206/0212", "2027-01-31") == "2027-02-02T06 to 2027-02-02T12"
  expect valid(each("0506/0512", "0306/0312"), "2027-01-31") == "none"
}

test "a valid period may last 36 hours, even across a month's end" {
  expect valid("3118/0206", "2027-01-31") == "2027-01-31T18 to 2027-02-02T06"
  expect valid(each("3118/0207", "3111/0124", "2518/0824"), "2027-01-31") == "none"
}

test "a section's period may end up to 14 days after the forecast's first day" {
  // 18:00 on 25 January 2027.
  window = Window.around(1_800_900_000)
  expect window.read_period("2518/0824").map(period => shown(period.end)) == "2027-02-09T00"
  expect window.read_period("2518/0900") is none
}

test "another day number means a date from 13 days before the first day to 14 days after" {
  // The first and last hours of 7 January 2027.
  window = Window.around(each(1_799_280_000, 1_799_362_800))
  expect window.read_time("250000").map(shown) == "2026-12-25T00"
  expect window.read_time("212359").map(shown) == "2027-01-21T23"
  expect window.read_time(each("242359", "220000")) is none
}

test "the calendar's ends are reached without a panic" {
  expect valid("0100/0106", "0000-01-01") == "0000-01-01T00 to 0000-01-01T06"
  expect valid("3118/3124", "9999-12-31") == "none"
}

expect Stamp.parse("071830") == Stamp { day: 7, hour: 18, minute: 30 }
expect Stamp.parse(each("071860", "072401", "07183", "07+830", "")) is none

// The dates are counted here by the rhyme, without the library's calendar.
test "every start and delay from 2023 to 2028 gives the true period" {
  var dates = List<(Int, Int, Int)>()
  for year in 2023..=2028 {
    february = if year % 4 == 0 { 29 } else { 28 }
    for index, length in [31, february, 31, 30, 31, 30, 31, 31, 30, 31, 30, 31] {
      for day in 1..=length { dates.push((year, index + 1, day)) }
    }
  }

  start_of_2023 = 1_672_531_200
  for index in 2..dates.size - 25 {
    text = "{dates[index].2.zero_pad(2)}21/{dates[index + 2].2.zero_pad(2)}03"
    start = start_of_2023 + index * 86_400 + 21 * 3600
    for delay in -2..=25 {
      (year, month, day) = dates[index + delay]
      arrival = Date.of(year, month, day) else panic("the list has real dates")
      expect read_valid_period(text, arrival) == Period { start, end: start + 30 * 3600 }
    }
  }
}
