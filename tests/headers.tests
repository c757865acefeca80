// Checks which airport, period and labels are found when a header is unusual or damaged.

import ../taf { Arrival, decode, explain }
import ./evening { forecast, start, unread }
import ./feeds { today }
import ./slips { garblings }

const month_end = Arrival { year: 2027, month: 1, day: 31 }

test "no slip in the issue time changes the forecast" {
  before = each("KJFK ", "TAF AMD KJFK ", "FTUS41 KOKX 311700 TAF K1G4 COR ")
  issued = each("311730Z", "311730")
  after = " 3118/0124 27010KT P6SM SKC TEMPO 0100/0102 RA="
  sound = decode(before + issued + after, month_end)
  for garbled in garblings(issued) {
    forecast = decode(concat([before, garbled, after]), month_end)
    expect forecast.header.station == sound.header.station and forecast.hours == sound.hours
  }
}

// The airport that the caller is told of, whether by a forecast or by a problem.
fn airport_named(bulletin: [u8]) -> Text? {
  forecast = decode(bulletin, month_end) catch problem {
    return match problem {
      :missing(station) => station
      :canceled(header) => header.station
      else => none
    }
  }

  forecast.header.station
}

test "whatever is lost or garbled in a header, no other word is named as the airport" {
  heading = each("", "FTUS41 KOKX 311700", "ZCZC 0123 FCUK31 EGRR 311700 COR")
  rest = each(
    "NIL",
    "CNL",
    "27010KT P6SM SKC AMD NOT SKED 0100/0103",
    "27010KT CAVOK AMD LTD TO CLD VIS AND WIND 0100/0103",
    "27010KT 9999 FEW020 TMPO 0100/0103 RA",
    "27010KT 9999 FEW020 RMK TURB NIL",
  )
  var headers = garblings("311730Z 3118/0124 ").map(times => concat(["TAF KJFK ", times]))
  for left in ["", "TAF", "TAF 3118/0124", "TAF 311730Z 3118/0124", "KJFK", "KJFK 311730Z"] {
    headers.push(copy left.bytes)
  }

  for header in headers {
    expect (airport_named(concat([heading, " ", header, " ", rest])) else "KJFK") == "KJFK"
  }
}

test "either a wind or a cloud group shows that a later period isn't a header's" {
  groups = each("24010KT P6SM", "24O10KT P6SM SCT030")
  text = "KJFK 071700Z 0718/O824 {groups} AMD NOT SKED 0800/0803="
  expect decode(text, today) fails :no_valid_period
}

test "a sound header is found after any heading" {
  heading = each("ZCZC 0123", "FTIN31 VAPO 311700", "METAR KLGA 311751Z 27010KT 10SM CLR TAF")
  header = each("KJFK 311730Z 3118/0124", "KJFK 311730 3118/0124", "AMD KJFK 3118/0124")
  expect airport_named("{heading} {header} {each("NIL", "CNL", "27010KT")}") == "KJFK"
}

test "any header that's read by itself also ends the forecast before it" {
  first = "EGLL 3118/0124 24010KT CAVOK {each("", "TEMPO 0100/0102 SHRA ", "RMK ALL IS WELL ")}"
  (before, after) = each(("", ""), ("TAF", ""), ("RTD", ""), ("AMD COR", ""), ("", "COR"))
  for issued in garblings("311730Z") + [List<u8>()] {
    second =
      concat(["EGKK {before} ", issued, " {after} 3118/0118 18005KT 9999 FM010000 00000KT 0100 FG"])
    expect airport_named(second) == "EGKK"

    both = decode(concat([first, second]), month_end)
    expect both.sections == decode(first, month_end).sections
    expect both.unread.first_where(group => group.reason is :after_end)?.offset == first.size
  }
}

test "a lost or garbled keyword isn't taken for another airport" {
  for keyword in garblings(each("TEMPO", "INTER", "BECMG", "PROB30")) + [List<u8>()] {
    bulletin =
      concat(["EGLL 3118/0124 24010KT P6SM SHRA ", keyword, " 0100/0102 18030KT FM010600 00000KT"])
    expect decode(bulletin, month_end).sections.any(section => section.kind is :from)
  }
}

test "a valid period of over 36 hours is refused" {
  expect decode("TAF EGLL 071700Z 0718/0906 24010KT 9999 SCT030=", today).hours.size == 36

  text = "TAF EGLL 071700Z {each("0718/0907", "0718/1824")} {each("24010KT 9999 SCT030", "CNL")}="
  expect decode(text, today) fails :bad_valid_period
  expect (decode(text, today).summary catch problem { explain(problem) })
    == "the valid period runs backward, is over 36 hours long, or doesn't fit the arrival date"
}

test "that limit doesn't apply to NIL, or to a section's own period" {
  expect decode("TAF EGLL 071700Z 0718/1824 NIL=", today) fails :missing("EGLL")

  rest = " {each("BECMG", "TEMPO", "PROB30")} 0718/1824 RA="
  period = forecast(rest).sections[1].period
  expect period.end - period.start == 270 * 3600
  expect unread(rest) == ""
}

test "a label in a heading doesn't make the forecast amended or corrected" {
  heading = "{each("AMD", "COR")} NOT SKED"
  headed = decode("{heading} {start}=", today)
  expect headed.header.station == "EGLL"
  expect not headed.header.is_amended and not headed.header.is_corrected
  expect headed.unread.map(group => (group.offset, group.size, group.reason))
    == [(0, 3, :heading), (4, 3, :heading), (8, 4, :heading)]
}

test "RISK is the airport if it's the first group or follows a label" {
  decoded = decode("{each("", "TAF RTD ")}RISK 0718/0722 CAVOK=", today)
  expect decoded.header.station == "RISK" and decoded.unread == []
}

test "a period after any other note isn't a valid period" {
  text = "{each("TAF EGLL RISK", "TAF TILL")} 0718/0722 CAVOK="
  expect decode(text, today) fails :no_valid_period
}
