// Whole bulletins in the styles of several countries.

import ../taf { Arrival, Forecast, decode, describe }
import ../src/cloud { Cover }
import ../src/weather { Descriptor, Phenomenon }
import ./listings { all_for, list_groups }

const arrival = Arrival { year: 2027, month: 4, day: 30 }

const american = """
  FTUS43 KLOT 301720
  TAFORD
  TAF
  KORD 301720Z 3018/0124 19015G25KT P6SM VCTS BKN035CB WS020/22045KT
       TEMPO 3020/3022 VRB25G40KT 1 1/2SM +TSRA BR OVC015CB
       FM010130 29012KT 5SM -SHRA SCT012 OVC025 PROB30 0103/0106 2SM TSRA
       FM011500 32008KT P6SM SKC
       AMD NOT SKED AFT 0400=
  """

const russian = """
  TAF UUEE 301655Z 3018/0118 24004G09MPS 9999 BKN016 TX14/0112Z TN03/0102Z
    BECMG 3022/3024 VRB01MPS 2100 BR PROB40 TEMPO 0101/0105 0300 FZFG VV001
    BECMG 0106/0108 CAVOK=
  """

const australian = """
  TAF AMD YSSY 301412Z 3014/0118 18015KT 9999 -SHRA SCT020
  FM010000 15010KT CAVOK
  INTER 3020/0102 4000 SHRA BKN012
  RMK FM010300 MOD TURB BLW 5000FT
  """

fn unread_of(text: Str) -> Text { list_groups(text, decode(text, arrival).unread) }

fn hour(forecast: Forecast, index: Int) -> List<Text> {
  [describe(forecast.hours[index].prevailing)]
    + forecast.hours[index].possible.map(option => describe(option.conditions))
}

test "an American bulletin" {
  forecast = decode(american, arrival)
  expect forecast.header.station == "KORD" and forecast.hours.size == 30
  expect unread_of(american)
    == [
      all_for("heading", "FTUS43 KLOT 301720 TAFORD"),
      "WS020/22045KT:unknown",
      all_for("remark", "AMD NOT SKED AFT 0400"),
    ].join(" ")
  expect hour(forecast, 2) == [
    "wind from the south at 15 knots, gusting to 25; visibility over 6 miles; thunderstorm nearby;"
      + " broken thunderclouds at 3,500 feet",
    "variable wind at 25 knots, gusting to 40; visibility 1 1/2 miles; thunderstorm with heavy"
      + " rain, mist; overcast with thunderclouds at 1,500 feet",
  ]

  expect hour(forecast, 29)
    == ["wind from the northwest at 8 knots; visibility over 6 miles; clear sky"]
}

test "a Russian bulletin" {
  forecast = decode(russian, arrival)
  expect unread_of(russian) == ""
  expect forecast.hours[18].high == 14 and forecast.hours[8].low == 3
  expect hour(forecast, 7) == [
    "variable wind at 2 knots; visibility 2,100 m; mist; broken clouds at 1,600 feet",
    "variable wind at 2 knots; visibility 300 m; freezing fog; sky obscured above 100 feet",
  ]

  expect hour(forecast, 14)
    == ["variable wind at 2 knots; visibility over 10 km; no significant cloud"]
}

test "an Australian bulletin, whose showers run on past the from section" {
  forecast = decode(australian, arrival)
  expect unread_of(australian) == all_for("remark", "RMK FM010300 MOD TURB BLW 5000FT")
  expect hour(forecast, 11) == [
    "wind from the southeast at 10 knots; visibility over 10 km; no significant cloud",
    "wind from the southeast at 10 knots; visibility 4 km; showers of rain; broken clouds at 1,200 feet",
  ]
}

test "an unknown group is reported wherever it is" {
  text = each(american, russian, australian)
  words = text.words().list()
  at = each(0..=words.size)
  before = words[..at].join(" ")
  forecast = decode("{before} ?? {words[at..].join(" ")}", arrival) catch _ {
    // Only the header can't do without being in one piece.
    expect at <= (words.find_where(word => word.has('/')) else 0)
    return
  }

  expect forecast.unread.any(group => group.offset == before.size + 1 and group.size == 2)
}

test "every group either is reported or makes a difference" {
  text = each(american, russian, australian).replace("=", "")
  words = text.words().list()
  at = each(0..words.size)
  before = words[..at].map(word => "{word} ").join("")
  whole = decode(words.join(" "), arrival)
  if words[at] == "TAF" or whole.unread.any(group => group.offset == before.size) { return }

  without = decode(before + words[at + 1..].join(" "), arrival) catch _ { return }
  expect (without.header, without.sections) != (whole.header, whole.sections)
    or without.hours.map(own => (own.high, own.low)) != whole.hours.map(own => (own.high, own.low))
}

test "a note with a pressure or a time in it is reported, and changes no section" {
  section = each("", "FM010000", "BECMG 0100/0102", "TEMPO 0100/0102", "PROB30 0100/0102")
  groups = each("18015KT", "SHRA", "BKN010")
  (lead, note) = each(
    ("", "QNH 1013"),
    ("", "QNH MNM 0998 MAX 1021"),
    ("T 25 23 21 20", "Q 1012 1013 1014 1013"),
    ("AND NOT SKED", "AFT 0400"),
    ("NOT SKED", "TIL 1200"),
    ("", "TILL 0300"),
    ("", "TL 0300"),
    ("NXT FCST", "BY 1200"),
  )
  before = "TAF YSSY 301412Z 3014/0118 {section} {groups}"
  after = "BECMG 0106/0108 4000"
  noted = "{before} {lead} {note} {after}"
  expect decode(noted, arrival).sections == decode("{before} {after}", arrival).sections
  expect unread_of(noted) == "{all_for("unknown", lead)} {all_for("bad_section", note)}".trim()
}

// The claims list the same garbled markers as the code does, so they can't tell if a list is too
// wide.
test "no real group is taken for a marker, a note, a remark or another airport" {
  var groups: List<Text> = [
    "CAVOK", "NSW", "NSC", "SKC", "CLR", "P6SM", "M1/4SM", "1 15/16SM", "VV///",
  ]
  for number in 0..=9999 { groups.push(number.zero_pad(4)) }
  for number in 0..=360 {
    digits = number.zero_pad(3)
    for cover in Cover.all {
      for cloud in ["", "CB", "TCU"] { groups.push("{cover.code}{digits}{cloud}") }
    }

    for unit in ["KT", "MPS", "KMH"] { groups.push("{digits}{number.zero_pad(2)}{unit}") }
  }

  descriptors = Descriptor.all.map(descriptor => descriptor.code) + [""]
  for sign in ["", "-", "+", "VC"] {
    for descriptor in descriptors {
      for first in Phenomenon.all {
        for second in Phenomenon.all {
          groups.push(
            "{sign}{descriptor}{first.code}{if second == first { "" } else { second.code }}"
          )
        }
      }
    }
  }

  for group in groups {
    expect unread_of("KORD 3018/3019 {group} TEMPO 3018/3019 18030KT") == ""
  }
}
