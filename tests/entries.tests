// Checks the entries that a feed's bulletins give.

import ../taf { Arrival, DatedBulletin, Entry, Feed, Forecast, Outcome, decode, decode_feed }
import ../src/groups { Unread }
import ./evening { start, storm, warning }
import ./feeds { airports, feed_of, forecast_in, offsets, original, today }
import ./listings { reports }
import ./slips { garblings, slips_between }

fn places(feed: Feed) -> List<(Int, Int, Int)> {
  feed.entries.map(entry => (entry.bulletin, entry.offset, entry.size))
}

const four_airports = "FTUK31 EGGY 071700 TAF EGLC 071700Z NIL= {original} EGSS NIL="
  + " EGKK 071700Z 0718/0720 20005KT XYZ BKN010="

test "each airport in a bulletin has an entry, even after a NIL" {
  feed = feed_of([four_airports])
  expect places(feed) == [(0, 0, 41), (0, 41, 72), (0, 113, 10), (0, 123, 42)]
  expect feed.entries[0].outcome == :problem(:missing("EGLC"))
  expect feed.entries[1].outcome == :forecast(decode(original, today))
  expect forecast_in(feed.entries[1]).unread == []
  expect feed.entries[2].outcome == :problem(:missing("EGSS"))
  expect forecast_in(feed.entries[3]).header.station == "EGKK"
  expect forecast_in(feed.entries[3]).unread == [Unread { offset: 154, size: 3, reason: :unknown }]
  expect airports(feed) == [("EGKK", 2), ("EGLL", 4)]
}

expect decode(four_airports, today) fails :missing("EGLC")

test "a refused forecast doesn't hide the next, which keeps its label and its warning" {
  text = "TAF EGLC 071700Z 0718/O722 20005KT 8000 BKN010"
    + " TAF AMD EGKK 071700Z 0718/0720 20005KT 8000 BKN010= FM071900 00000KT 0200 FG="
  feed = feed_of([text])
  expect places(feed) == [(0, 0, 47), (0, 47, text.size - 47)]
  expect feed.entries[0].outcome == :problem(:no_valid_period)

  forecast = forecast_in(feed.entries[1])
  expect forecast.header.station == "EGKK" and forecast.header.is_amended
  expect forecast.unread.size == 5 and forecast.unread.all(group => group.reason is :after_end)
  expect forecast.unread[0].offset == 99
  expect forecast.summary.ends_with("may follow its end mark, and is left out.\n")
  expect airports(feed) == [("EGKK", 2)]
}

expect decode_feed([]) == Feed { entries: [], airports: [] }

test "each bulletin has its own date, and a bad one is only a problem" {
  feed = decode_feed([
    DatedBulletin { text: "", arrival: today },
    DatedBulletin { text: original, arrival: Arrival { year: 2027, month: 2, day: 30 } },
    DatedBulletin { text: original, arrival: today },
    DatedBulletin { text: original, arrival: Arrival { ..today, year: 2127 } },
  ])
  expect places(feed) == [(0, 0, 0), (1, 0, 71), (2, 0, 71), (3, 0, 71)]
  expect feed.entries.map(entry => entry.outcome) == [
    :problem(:no_valid_period),
    :problem(:bad_arrival_date),
    :forecast(decode(original, today)),
    :forecast(decode(original, Arrival { ..today, year: 2127 })),
  ]

  expect airports(feed) == [("EGLL", 8)]
}

// Spaces in place of what's before the stretch move its unread groups to where they belong.
fn decoded_alone(text: [u8], entry: Entry) -> Outcome {
  alone = concat([" ".repeat(entry.offset), text[entry.offset..][..entry.size]])
  forecast = decode(alone, today) catch problem { return :problem(problem) }
  :forecast(forecast)
}

test "no slip in one forecast hides or changes a sound one after it" {
  first = each(
    "FTUK31 EGGY 071700 TAF EGLC 071700Z NIL=",
    "EGLC NIL=",
    "TAF AMD EGLC 071700Z 0718/0722 CNL=",
    "EGLC 071700 0718/0922 20005KT 8000 BKN010",
    "EGLC 0718/0722 CAVOK TEMPO 0719/0722 FG=",
  )
  sound = each(original, "EGKK 071700Z 0718/0720 CAVOK=", "COR EGKK 0718/0720 20005KT")
  expected = decode(sound, today)
  for slip in slips_between(0, first.size) {
    text = concat([slip.applied_to(first), " ", sound])
    entries = decode_feed([DatedBulletin { text, arrival: today }]).entries
    expect entries.flat_map(entry => copy text[entry.offset..][..entry.size]) == text
    expect entries.all(entry => entry.outcome == decoded_alone(text, entry))

    // With a wrong byte in place of its =, EGLC NIL= is no more than two groups of a heading.
    is_heading = text.starts_with("EGLC NIL") and text[8] > ' ' and not text[8..10].has('=')
    heading = [0, 5].map(offset => Unread { offset, size: 4, reason: :heading })
    expect forecast_in(entries[entries.size - 1])
      == Forecast { ..expected, unread: if is_heading { heading } else { [] } }
  }
}

test "a short or garbled header doesn't vanish behind a NIL" {
  text = "TAF EGLC 071700Z NIL= EGLL 0718/0720 CAVOK= AMD EGKK NIL="
    + " VAPO 071700 0718/0720 24010KT CAVOK= TAFXEGSS 071700Z 0718/0722 24010KT 9999="
  feed = feed_of([text])
  expect offsets(feed) == [0, 22, 44, 58, 95]
  expect feed.entries[0].outcome == :problem(:missing("EGLC"))
  expect forecast_in(feed.entries[1]).header.station == "EGLL"
  expect feed.entries[2].outcome == :problem(:missing("EGKK"))
  expect forecast_in(feed.entries[3]).header.station == "VAPO"
  expect feed.entries[4].outcome == :problem(:no_station)
  expect airports(feed) == [("EGLL", 2), ("VAPO", 2)]
}

test "a garbled marker after an early end mark starts no entry" {
  feed = feed_of(["{start}= TMPO 0719/0721 RA {storm}="])
  expect offsets(feed) == [0]
  expect forecast_in(feed.entries[0]).summary.ends_with(warning)
}

// A forecast, a NIL, a cancellation, a refused forecast and one that's past reading.
const firsts: [Str; 5] = [
  original,
  "TAF EGLC 071700Z NIL= ",
  "EGLC 0718/0722 CNL =\r\n",
  "TAF EGLC 071700Z 0718/1822 CAVOK RMK FG=",
  "???=",
]

test "any header that's read by itself has its own entry after an end mark" {
  (lead, code) = (each("", "AMD", "COR RTD", "TAF"), each("EGKK", "K1G4", "VAPO", "FMEE", "ltaf"))
  (before, after) = each(("", ""), ("COR", ""), ("", "AMD TAF"))
  issued = each("", "071700Z", "071700", "?71700Z", "0717 00Z")
  for end in ["0718/0720", "0718/0720 CAVOK", "NIL", "0718/0720 CNL", "0720/0718 CAVOK"] {
    second = "{lead} {code} {before} {issued} {after} {end}="
    for first in firsts {
      text = first + second.trim_start()
      feed = feed_of([text])
      expect offsets(feed) == [0, first.size]
      expect feed.entries[1].outcome == decoded_alone(text, feed.entries[1])
      expect feed.entries[1].outcome is not :problem(:no_station | :no_valid_period)
    }
  }
}

test "so has one whose code is garbled, just if its issue time is sound and ends in Z" {
  (lead, code) = (each("", "AMD "), each("TAFXEGSS", "EGS", "EGSSX", "EG?S", "3GSS", "ÉGSS"))
  (before, after) = each(("", ""), ("COR", ""), ("", "RTD"))
  (first, end) = (each(firsts), each("0718/0722 24010KT", "NIL"))
  for issued in [
    "071700Z", "", "071700", "07I700Z", "0717 00Z", "077700Z", "471700Z", "1 071700Z",
  ] {
    feed = feed_of(["{first}{lead}{code} {before} {issued} {after} {end}="])
    if issued == "071700Z" {
      expect offsets(feed) == [0, first.size]
      expect feed.entries[1].outcome == :problem(:no_station)
    } else {
      expect offsets(feed) == [0]
    }
  }
}

expect offsets(feed_of(["EGLC NIL= K?LV TAF 071700Z 0718/0722 CAVOK="])) == [0, 10]

test "no marker, note or remark starts an entry that way" {
  var words = ["TEMPO", "INTER", "BECMG", "PROB30", "RMK"].flat_map(word => garblings(word))
  for word in "FM072000 FM07 0719/0721 WND TIL AMD COR METWATCH =".words() {
    words.push(copy word.bytes)
  }

  for word in words.filter(word => word.all(byte => byte > ' ')) {
    // Without the RTD, TMPO 071900Z would be a next forecast, whether or not an = came before it.
    for rest in [" 0719/0721 RA", " 071900 0719/0721 RA", " RTD 071900Z 0719/0721 RA"] {
      text = concat([original, word, rest])
      expect offsets(decode_feed([DatedBulletin { text, arrival: today }])) == [0]
    }
  }
}

test "nor does a header that has anything else before its code or its period" {
  second =
    each("NNNN EGKK", "XYZ AMD EGKK", "EGKK XYZ", "EGKK AUTO", "SHRA 24010KT 4000", "071700Z")
  expect offsets(feed_of(["{each(firsts)} {second} 0718/0720 CAVOK="])) == [0]
}

test "an AMD between a remark and the next forecast is that forecast's" {
  feed = feed_of(["{start} RMK NO AMD EGKK 071700Z 0718/0720 20005KT CAVOK="])
  expect offsets(feed) == [0, 54]

  (first, second) = (forecast_in(feed.entries[0]), forecast_in(feed.entries[1]))
  expect first.header.station == "EGLL" and not first.header.is_amended
  expect reports(first) == "47:remark 51:remark"
  expect second.header.station == "EGKK" and second.header.is_amended
  expect reports(second) == ""
}

test "a later heading whose time has a Z gives an entry, but no airport" {
  feed = feed_of(["{start}= FTUK32 EGGY 071700Z TAF EGKK 071700Z 0718/0720 CAVOK="])
  expect offsets(feed) == [0, 55, 68]
  expect forecast_in(feed.entries[0]).header.station == "EGLL"
  expect feed.entries[1].outcome == :problem(:no_valid_period)
  expect forecast_in(feed.entries[2]).header.station == "EGKK"
  expect airports(feed) == [("EGKK", 2), ("EGLL", 4)]
}

test "weather and a period after an early end mark pass for a forecast" {
  feed = feed_of(["{start}= SHRA 0719/0721 0800="])
  expect offsets(feed) == [0, 48]

  second = forecast_in(feed.entries[1])
  expect second.header.station == "SHRA" and second.hours.size == 2
}

test "a garbled marker and NIL after an end mark start an entry" {
  feed = feed_of(["{start}= TMPO NIL="])
  expect offsets(feed) == [0, 48]
  expect feed.entries[1].outcome == :problem(:no_valid_period)
}
