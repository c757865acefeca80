// Checks which hours get a forecast's highs and lows, and which of them are reported.

import ../taf { Airport, Arrival, Forecast, decode, describe }
import ../src/timeline { Hour }
import ./evening { forecast, start, warning }
import ./feeds { airports, feed_of, today }
import ./listings { reports }
import ./slips { garblings }

// Lists all that these hours have, each with its date and hour.
fn temperatures(hours: [Hour]) -> List<Text> {
  var found = List<Text>()
  for hour in hours {
    at = "{Moment.from_seconds(hour.start)}"
    if hour.high is some(celsius) { found.push("{at.first_bytes(13)} high {celsius}") }
    if hour.low is some(celsius) { found.push("{at.first_bytes(13)} low {celsius}") }
  }

  found
}

// The lines of the summary that come after those of the header and the sections.
fn last_lines(decoded: Forecast) -> List<Text> {
  decoded.summary.lines()[1 + decoded.sections.size..].map(line => "{line}")
}

const paris = "TAF LFPG 071700Z 0718/0824 24010KT 9999 BKN030 TX12/0814Z TNM01/0806Z="

test "a high and a low go on the hours that they name" {
  decoded = decode(each(paris, paris.lower_ascii()), today)
  expect temperatures(decoded.hours) == ["2027-01-08T06 low -1", "2027-01-08T14 high 12"]
  expect reports(decoded) == ""
  expect decoded.summary.lines().size == 4
  expect last_lines(decoded)
    == ["High of 12 C at 14:00 on 8 January.", "Low of -1 C at 06:00 on 8 January."]
}

test "they belong to the whole forecast, and not to the section that they're written in" {
  text = "TAF SBGR 071700Z 0718/0824 12005KT CAVOK TEMPO 0719/0722 4000 TSRA"
    + " TX31/0718Z TN19/0808Z TX29/0817Z="
  decoded = decode(text, today)
  expect temperatures(decoded.hours)
    == ["2027-01-07T18 high 31", "2027-01-08T08 low 19", "2027-01-08T17 high 29"]
  expect reports(decoded) == ""
  for index, hour in decoded.hours {
    has_storm = hour.possible.any(option => describe(option.conditions).contains("thunderstorm"))
    expect has_storm == (1 <= index <= 3)
  }
}

const new_years_eve = Arrival { year: 2026, month: 12, day: 31 }

const moscow = "TAF UUEE 311700Z 3118/0118 18003MPS 9999 OVC010 TXM00/3124Z TNM12/0105Z"
  + " FM010300 20005MPS 4000 SN OVC005="

test "they cross the end of a year, and outlast a from section" {
  decoded = decode(moscow, new_years_eve)
  expect temperatures(decoded.hours) == ["2027-01-01T00 high 0", "2027-01-01T05 low -12"]
  expect describe(decoded.hours[11].prevailing).contains("snow")
  expect last_lines(decoded)
    == ["High of 0 C at 00:00 on 1 January.", "Low of -12 C at 05:00 on 1 January."]
}

const muddled = " TX10/0719Z TX11/0719Z TN09/0719Z TN1/0720Z TX10/0725Z="

test "a second high for an hour is reported, and so is a garbled temperature" {
  expect temperatures(forecast(muddled).hours) == ["2027-01-07T19 high 10", "2027-01-07T19 low 9"]
  expect reports(forecast(muddled)) == "58:conflicting 80:unknown 90:unknown"
  expect last_lines(forecast(muddled)) == [
    "High of 10 C at 19:00 on 7 January.",
    "Low of 9 C at 19:00 on 7 January.",
    "This leaves out 3 groups that couldn't be read.",
  ]
}

test "the summary gives them before the warning of an early end mark" {
  expect last_lines(forecast(" TN05/0721Z= FM072000 FG TX10/0720Z="))
    == ["Low of 5 C at 21:00 on 7 January.", warning.trim_end()]
}

test "a second one conflicts from another section, however its hour is written, even if it agrees" {
  text = "EGLL 0722/0802 TN01/0724Z FM072300 TN{each("01", "M05")}/0800Z"
  expect temperatures(decode(text, today).hours) == ["2027-01-08T00 low 1"]
  expect reports(decode(text, today)) == "35:conflicting"
}

test "one in a section that's left out, or in a remark, is reported with it" {
  decoded = forecast(" TEMPO 0719/O721 RA TX10/0719Z RMK TN05/0721Z=")
  expect temperatures(decoded.hours) == []
  expect reports(decoded)
    == "47:bad_section 53:bad_section 63:bad_section 66:bad_section 77:remark 81:remark"
}

test "so is one in a note or a heading, or after a lost marker or the end" {
  (text, reason) = each(
    ("{start} QNH 1013 TX10/0719Z", "bad_section"),
    ("{start} 18005KT TX10/0719Z", "bad_section"),
    ("{start}= TX10/0719Z", "after_end"),
    ("TX10/0719Z {start}", "heading"),
  )
  decoded = decode(text, today)
  expect temperatures(decoded.hours) == []
  expect reports(decoded).contains("{text.find_bytes("TX") else -1}:{reason}")
}

test "one that's left out doesn't stop a later one for its hour" {
  decoded = forecast(" TEMPO 0719/O721 TX10/0719Z BECMG 0719/0720 TX11/0719Z=")
  expect temperatures(decoded.hours) == ["2027-01-07T19 high 11"]
}

test "one that's outside the valid period, even just at its end, is reported and adds no hour" {
  group = "TX10/{each("0717", "0722", "0819", "2319")}Z"
  expect forecast(" {group} {group}=").hours == forecast("=").hours
  expect reports(forecast(" {group} {group}=")) == "47:unknown 58:unknown"
  expect last_lines(forecast(" {group}=")) == ["This leaves out 1 group that couldn't be read."]
}

test "a wind after a temperature shows a lost marker just when it would after an unknown group" {
  lost = decode("EGLL 0718/0722 {each("9999 TX10/0719Z", "TX10/0719Z 9999")} 18030KT FG", today)
  expect describe(lost.hours[1].prevailing) == "visibility over 10 km" and lost.hours[1].high == 10
  expect reports(lost) == "31:bad_section 39:bad_section"

  kept = decode("EGLL 0718/0722 TX10/0719Z {each("", "XYZ")} 18030KT", today)
  expect kept.hours[1].prevailing.wind?.knots == 30
}

test "a temperature, sound or garbled, leaves the conditions as an unknown group would" {
  body =
    "9999 24010KT TEMPO 0719/0721 1 1/2SM RA FM072000 18005KT QFE 0998 PROB30 TEMPO 0720/0722 FG"
  words = body.words().list()
  at = each(0..=words.size)
  before = "EGLL 0718/0722 {words[..at].join(" ")} "
  after = " {words[at..].join(" ")}"
  expected = decode("{before}??{after}", today).hours

  // A slip that splits the group may leave a visibility or a marker, as it always could.
  for group in garblings("TNM05/0719Z").filter(group => group.all(byte => byte > ' ')) {
    hours = decode(concat([before, group, after]), today).hours
    expect hours.map(hour => Hour { ..hour, high: none, low: none }) == expected
  }
}

fn hours_of(airport: Airport) -> List<Hour> {
  airport.hours.map(held => match held.outlook {
    :forecast(hour) => hour
    :canceled => panic("nothing is canceled")
  })
}

test "each airport of a feed has its own" {
  text = "TAF LFPG 071700Z 0718/0722 24010KT CAVOK TX08/0718Z="
    + " TAF EDDF 071700Z 0718/0722 20005KT CAVOK TNM03/0721Z="
  feed = feed_of([text])
  expect feed.entries.size == 2
  expect feed.entries.all(entry => entry.outcome is :forecast(own) and own.unread.is_empty())
  expect airports(feed) == [("EDDF", 4), ("LFPG", 4)]
  expect temperatures(hours_of(feed.airports[0])) == ["2027-01-07T21 low -3"]
  expect temperatures(hours_of(feed.airports[1])) == ["2027-01-07T18 high 8"]
}

test "an airport's hour has only those of the forecast that holds it" {
  feed = feed_of([
    "{start} TX10/0718Z TN05/0721Z=",
    "TAF AMD EGLL 071930Z 0718/0722 18015KT BKN008 TX11/0719Z TN04/0720Z=",
  ])
  expect temperatures(hours_of(feed.airports[0]))
    == ["2027-01-07T18 high 10", "2027-01-07T20 low 4"]
}
