// Checks that plain English and garbled weather don't end a forecast.

import ../taf { decode, describe }
import ./evening { forecast, start, storm, unread, warning }
import ./feeds { airports, feed_of, forecast_in, offsets, today }
import ./listings { all_for, reports }
import ./slips { garblings }

test "a storm prevails after an English word and a time" {
  (word, reason) = each(("TILL", "bad_section"), ("THRU", "unknown"))
  rest = " RA {word} 071900Z {storm}="
  decoded = forecast(rest)
  expect decoded.hours[..2] == forecast(" RA=").hours[..2]
  expect decoded.hours[2..].all(hour => describe(hour.prevailing).contains("thunderstorm"))
  expect reports(decoded) == all_for(reason, "50 55")
  expect decoded.summary.ends_with("This leaves out 2 groups that couldn't be read.\n")
  expect offsets(feed_of([start + rest])) == [0]
}

test "the time of the next forecast is part of a remark" {
  feed =
    feed_of(["{start} LAST NO AMDS AFT 072000Z NEXT 081100Z EGKK 071700Z 0718/0720 20005KT CAVOK="])
  expect offsets(feed) == [0, 85]
  expect airports(feed) == [("EGKK", 2), ("EGLL", 4)]
  expect reports(forecast_in(feed.entries[0])) == all_for("remark", "47 52 55 60 64 72 77")
}

const english: [Str; 6] = ["TILL", "THRU", "FROM", "NEXT", "LAST", "RISK"]

// Each of these makes a next forecast of an airport's code, at least after an =.
const header_ends: [Str; 7] = [
  "071900Z",
  "071900Z 0719/0721 CAVOK",
  "0719/0721 27020KT",
  "RTD 071900 0719/0721 27020KT",
  "0719/0721 CAVOK",
  "NIL",
  "071900Z NIL",
]

test "an English word starts no entry, whatever is around it" {
  before = each("", "RA", "TEMPO 0718/0720 RA", "RMK FG", "AMD", "=", "= COR")
  feed = feed_of(["{start} {before} {each(english)} {each(header_ends)} {storm}="])
  expect offsets(feed) == [0]
  expect airports(feed) == [("EGLL", 4)]
}

test "a section after an English word is read or warned of, unless it's in a remark" {
  word = each(english)
  words = "{word} {each(header_ends)} {storm}="
  if word == "LAST" {
    expect unread(" {words}") == all_for("remark", words.trim_suffix("="))
  } else {
    expect forecast(" {words}").hours[2..] == forecast(" {storm}=").hours[2..]
    expect forecast(" {words}").summary.contains("This leaves out")
    expect forecast("= {words}").summary.ends_with(warning)
  }
}

test "a TAF before an English word still starts an entry" {
  text = "{start}{each(" ", "=")}{each("TAF", "TAF AMD")} {each(english)} {each(header_ends)}="
  expect offsets(feed_of([text])) == [0, 47]
}

test "so does a code that's one letter from an English word" {
  code = each("TILX", "THRA", "FROA", "NEXA", "LASK", "RJSK")
  expect offsets(feed_of(["{start} {code} 071900Z 0719/0721 CAVOK="])) == [0, 47]
}

test "a garbled group that's two slips from RMK is only unknown" {
  decoded = forecast(" {each("RASK", "RMSN", "3SMK")} {storm} TX12/0719Z=")
  expect decoded.hours == forecast(" {storm} TX12/0719Z=").hours
  expect decoded.hours[1].high == 12
  expect reports(decoded) == "47:unknown"
}

test "one slip from RMK still starts a remark" {
  remark = "{each("RMKS", "RMXK")} {storm} TX12/0719Z"
  expect unread(" {remark}=") == all_for("remark", remark)
}

test "a mere risk doesn't prevail, and a storm after it does" {
  decoded = forecast(" RISK OF TS {storm}=")
  expect decoded.hours == forecast(" {storm}=").hours
  expect reports(decoded) == all_for("bad_section", "47 52 55")
}

const letters = "RMKSA3"

test "a word starts a remark just if it's RMK with one slip, or run into its neighbor" {
  near = garblings("RMK", letters)
  var words: List<Text> = [""]
  for _ in 0..5 {
    words = words.flat_map(word => letters.char_list().map(letter => "{word}{letter}"))
    for word in words {
      is_rmk = word.starts_with("RMK")
        or word.ends_with("RMK")
        or (near.has(copy word.bytes) and word is not "RM" | "RK" | "RAK" | "RMA")
      is_remark = forecast(" {word} {storm}=").unread.any(group => group.reason is :remark)
      expect (word, is_remark) == (word, is_rmk)
    }
  }
}

test "no wrong letter in weather or a distance costs the section after it" {
  group = each("RASN", "RADZ", "RAPL", "RAGR", "SHRA", "-RASN", "3SM", "P6SM", "1/2SM")
  expected = forecast(" {storm}=").hours[2..]
  for garbled in garblings(group, "ABCDEFGHIJKLMNOPQRSTUVWXYZ") {
    word = garbled.utf8_lossy()
    expect (word, forecast(" {word} {storm}=").hours[2..] == expected) == (word, true)
  }
}

test "nothing that's said to be a risk changes an hour" {
  section = each("", "BECMG 0718/0719 18015KT", "TEMPO 0718/0720 RA", "FM071900 CAVOK")
  note = "RISK {each("", "OF")} {each("TS", "0800 FG", "30045KT", "BKN002", "SN 0719/0721")}"
  expect forecast(" {section} {note} {storm}=").hours == forecast(" {section} {storm}=").hours
  expect unread(" {section} {note} {storm}=") == all_for("bad_section", note)
}

test "an English word is still read as the airport in a bulletin's first header" {
  word = each(english)
  issued = if word == "TILL" { "071700Z" } else { each("", "071700Z") }
  expect decode("TAF {word} {issued} 0718/0722 CAVOK=", today).header.station == word
}
