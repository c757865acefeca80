// Checks that a stray word in a header doesn't give its forecast to another airport.

import ../taf { decode }
import ../src/groups { Unread }
import ./evening { start }
import ./feeds { airports, feed_of, forecast_in, offsets, today }
import ./listings { reports }

test "a garbled label isn't the airport" {
  feed = feed_of(["{start}=", "TAF EGLL CORR 071700Z 0718/0722 18015KT BKN008="])
  expect offsets(feed) == [0, 0]
  expect airports(feed) == [("EGLL", 4)]
  expect feed.airports[0].hours.all(hour => hour.entry == 1)
  expect not forecast_in(feed.entries[1]).header.is_corrected
  expect reports(forecast_in(feed.entries[1])) == "9:unknown"
}

test "nor is AUTO" {
  forecast = decode("TAF EGLL 071700Z AUTO 0718/0722 24010KT 9999=", today)
  expect forecast.header == decode(start, today).header
  expect reports(forecast) == "17:unknown"
}

test "a real code that's like a label still has its forecast" {
  forecast = decode("TAF LTAF 071700Z 0718/0722 24010KT CAVOK=", today)
  expect forecast.header.station == "LTAF" and forecast.unread == []

  feed = feed_of(["TAF LTAC 071700Z LTAF 071700Z 0718/0722 24010KT CAVOK="])
  expect offsets(feed) == [0, 17]
  expect feed.entries[0].outcome == :problem(:no_valid_period)
  expect feed.entries[1].outcome == :forecast(forecast)
}

// AUTO, and each label with one of these added anywhere.
fn stray_words(added: Str) -> List<Text> {
  var words: List<Text> = ["AUTO"]
  for label in ["TAF", "AMD", "COR", "RTD"] {
    for at in 0..=3 {
      for c in added.chars {
        words.push("{label.first_bytes(at)}{c}{label.last_bytes(3 - at)}")
      }
    }
  }

  words
}

// Expects the word to be reported, and otherwise to do no more than spaces would in its place.
fn expect_passed_over(before: Str, word: Str, after: Str) {
  feed = feed_of(["{before} {word} {after}"])
  without = feed_of(["{before}      {after}"])
  expect offsets(feed) == offsets(without)
  expect feed.airports == without.airports

  last = feed.entries.size - 1
  if without.entries[last].outcome is :forecast(expected) {
    found = forecast_in(feed.entries[last])
    unread = expected.unread + [Unread { offset: before.size + 1, size: 4, reason: :unknown }]
    expect found.header == expected.header
    expect found.unread == unread.sorted_by(group => group.offset)
  } else {
    expect feed.entries[last] == without.entries[last]
  }
}

test "no stray word changes what a header says" {
  (before, after) = each(("", "071700Z"), ("071700Z", ""), ("", ""))
  for word in stray_words("ABCDEFGHIJKLMNOPQRSTUVWXYZ0123456789z") {
    expect_passed_over("TAF EGLL {before}", word, "{after} 0718/0722 24010KT=")
  }
}

test "a stray word may be anywhere between the code and the period, in any kind of header" {
  lead = each("TAF EGLL", "FTUK31 EGGY 071700 TAF AMD LTAF", "{start} COR TAF K1G4")
  issued = each("", "071700Z", "071700", "07I700Z", "0717 00Z")
  (first, last) = each(("", ""), ("AMD", ""), ("RTD", "COR"))
  (groups, at) = ([first, issued, last], each(0..=3))
  end = each("0718/0722 24010KT", "TAF 0718/0722 CAVOK", "NIL", "0718/0722 CNL", "0718/1822")
  for word in ["AUTO", "CORR", "AMDD", "LTAF", "1COR"] {
    expect_passed_over("{lead} {groups[..at].join(" ")}", word, "{groups[at..].join(" ")} {end}=")
  }
}

test "in any other header, the last code is the airport" {
  (before, code, after) = each(
    ("KBLV", "TAFF", ""),
    ("AMD EGLL", "CORR", "071700Z"),
    ("TAF EGLL AUTO", "CORR", "071700Z"),
    ("TAF EGLL 071700Z 071700Z", "AUTO", ""),
    ("TAF EGLL 0717", "AUTO", "00Z"),
    ("TAF EGLL XYZ", "AUTO", ""),
    ("TAF EGL", "AUTO", ""),
    ("TAF EGLL", "CRRO", "071700Z"),
    ("TAF CORR", "EGLL", "071700Z"),
  )
  text = "{before} {code} {after} 0718/0722 24010KT="
  expect decode(text, today).header.station == code
  expect airports(feed_of([text])) == [(code, 4)]
}

expect decode("TAF EGLL COR? 071700Z 0718/0722 CAVOK=", today) fails :no_station

test "a header that's cut short doesn't take a code that has a TAF of its own" {
  broken = each("TAF EGLC ", "TAF EGLC 071700Z ")
  sound = "{each("TAF", "TAF AMD")} LTAF {each("", "071700Z")} 0718/0722 CAVOK="
  feed = feed_of([broken + sound])
  expect offsets(feed) == [0, broken.size]
  expect forecast_in(feed.entries[1]) == decode(sound, today)
}

test "even AUTO is the airport if it has a TAF of its own" {
  text = "TAF KBLV TAF AUTO 0718/0722 24010KT="
  expect decode(text, today).header.station == "AUTO"
  expect reports(decode(text, today)) == "0:heading 4:heading"

  feed = feed_of([text])
  expect offsets(feed) == [0, 9]
  expect feed.entries[0].outcome == :problem(:no_valid_period)
  expect forecast_in(feed.entries[1]).header.station == "AUTO"
}
