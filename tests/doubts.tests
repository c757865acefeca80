// Checks that an answer looks no surer than its bulletin is.

import ../taf { Arrival, decode, describe, explain }
import ./evening { forecast, start, unread, warning }
import ./listings { all_for }
import ./slips { garblings }

const arrival = Arrival { year: 2027, month: 1, day: 7 }

test "a section after the end mark is left out, with a warning" {
  rest = "= FM072000 00000KT 0200 FG VV001="
  expect forecast(rest).hours == forecast("=").hours
  expect unread(rest) == all_for("after_end", "FM072000 00000KT 0200 FG VV001 =")
  expect forecast(rest).summary == forecast("=").summary + warning
}

test "that warning comes after the count of unread groups" {
  expect forecast(" XYZ= TEMPO 0719/0721 RA=").summary
    == forecast("=").summary + "This leaves out 1 group that couldn't be read.\n" + warning
}

test "the next forecast's sections get no warning" {
  rest = "= NNNN FTUK32 EGGY 071700 TAF EGKK 071700Z 0718/0722 20005KT 8000 BKN010"
    + " TEMPO 0719/0721 RA="
  expect forecast(rest).summary == forecast("=").summary
  expect forecast(rest).summary.lines().size == 2
}

test "a remark's marker gets no warning, but a remark stops at an end mark" {
  expect forecast(each("= RMK FM072000 MOD TURB=", " RMK FM072000 MOD TURB=")).summary
    == forecast("=").summary
  expect forecast("{each("", "=")} RMK MOD TURB= FM072000 0200 FG=").summary
    == forecast("=").summary + warning
}

table Piece    | text: Str {
  end_mark     | "="
  from         | "FM072000 00000KT 0200 FG"
  becoming     | "BECMG 0719/0720"
  temporary    | "INTER 0719/0721 RA"
  chance       | "PROB30 0720/0722 FG"
  with_odds    | "PROB40 TEMPO 0712/0719 TSRA"
  garbled      | "TEMP0 0719/0721 RA"
  no_period    | "TEMPO SN"
  too_late     | "FM072200 8000"
  backward     | "BECMG 0721/0719 BR"
  stray        | "NNNN"
  next_by_taf  | "TAF EGKK"
  next_by_time | "EGKK 071700Z"
  next_by_wind | "EGKK 0718/0722 20005KT"
}

test "the summary warns, once, just when an end mark costs a section" (pieces: List<Piece>) {
  rest = pieces.map(piece => " {piece.text}").join("")
  ended = forecast(rest)
  is_short = ended.sections.size < forecast(rest.replace("=", "")).sections.size
  expect ended.summary.count(warning) == if is_short { 1 } else { 0 }
  expect ended.summary.ends_with(warning) == is_short
}

test "a storm whose odds are garbled is left out, and not shown without them" {
  (marker, count) = each(("PROB 30 TEMPO", 6), ("PROB3 0 TEMPO", 6), ("PRO30 INTER", 5))
  storm = "{marker} 0718/0720 3000 TSRA"
  rest = " {storm} BECMG 0719/0720 18015KT="
  without = forecast(" BECMG 0719/0720 18015KT=")
  expect forecast(rest).sections.map(section => section.kind) == [:initial, :becoming]
  expect forecast(rest).hours == without.hours
  expect unread(rest) == all_for("bad_section", storm)
  expect forecast(rest).summary
    == without.summary + "This leaves out {count} groups that couldn't be read.\n"
}

test "no slip in the odds gives a section that has none" {
  keyword = each("TEMPO", "INTER")
  for odds in garblings(each("PROB30", "PROB40")) {
    sections = decode(concat([start, " ", odds, " {keyword} 0718/0720 TSRA"]), arrival).sections
    has_odds = sections[1..].all(section => section.percent is not none)
    expect (odds.utf8_lossy(), has_odds) == (odds.utf8_lossy(), true)
  }
}

test "odds that a space has split are reported with their section, whatever comes before" {
  before = each("", " TEMPO 0719/0721", " FM072000 0200")
  (keyword, cut) = (each("TEMPO", "INTER"), each(1..6))
  for percent in 0..100 {
    odds = "PROB{percent.zero_pad(2)}"
    storm = "{odds.first_bytes(cut)} {odds.last_bytes(6 - cut)} {keyword} 0718/0720 TSRA"
    expect forecast("{before} {storm}").sections == forecast(before).sections
    expect unread("{before} {storm}") == all_for("bad_section", storm)
  }
}

test "a temporary section is kept after any other unread group" {
  (stray, reason) = each(
    ("XYZ", "unknown"),
    ("30", "unknown"),
    ("P", "unknown"),
    ("P ROB3X", "unknown"),
    ("PROB XYZ", "bad_section"),
    ("PROB 3", "bad_section"),
    ("PROB 300", "bad_section"),
    ("PROB 30 XYZ", "bad_section"),
    ("PRO30 0718/0720", "bad_section"),
  )
  rest = " {stray} TEMPO 0718/0720 3000 TSRA="
  expect forecast(rest).sections == forecast(" TEMPO 0718/0720 3000 TSRA=").sections
  expect unread(rest) == all_for(reason, stray)
}

test "garbled odds cost no other kind of section" {
  odds = each("PROB 30", "PRO30", "P ROB50")
  section = each("BECMG 0719/0720 RA", "FM072000 RA", "PROB40 TEMPO 0719/0720 RA")
  expect forecast(" {odds} {section}").sections == forecast(" {section}").sections
}

test "a pressure or a time after an unknown word isn't a visibility" {
  note = each("QFE 0998", "AT 1900")
  rest = " BECMG 0718/0719 18015KT {note} BKN010="
  expect forecast(rest).hours == forecast(" BECMG 0718/0719 18015KT BKN010=").hours
  expect describe(forecast(rest).hours[1].prevailing)
    == "wind from the south at 15 knots; visibility over 10 km; broken clouds at 1,000 feet"
  expect unread(rest) == all_for("unknown", note)
}

test "a visibility is still read after a garbled wind" {
  rest = " BECMG 0718/0719 18O15KT 4000 RA="
  expect describe(forecast(rest).hours[1].prevailing)
    == "wind from the southwest at 10 knots; visibility 4 km; rain; scattered clouds at 3,000 feet"
  expect unread(rest) == "18O15KT:unknown"
}

test "a number after an unknown word changes nothing, in any section" {
  marker = each("FM072000", "BECMG 0718/0719", "TEMPO 0718/0720", "PROB30 0718/0720")
  (before, after) = each(("", ""), ("18015KT", "RA BKN010"), ("4000", "RA"), ("RA", "4000"))
  note = "{each("T", "AT", "qfe", "ALTIMETER")} {each("0000", "0998", "9999")}"
  rest = " {marker} {before} {note} {after}"
  expect forecast(rest).sections == forecast(" {marker} {before} {after}").sections
  expect unread(rest) == all_for("unknown", note)
}

test "any other visibility is still read" {
  groups = each("RA 0800", "NSC SKC 0800", "QFE1 0800", "Q-E 0800", "QFE RA 0800", "QFE 1/2SM")
  expect forecast(" FM072000 {groups}").sections[1].elements.visibility is not none
  expect decode("EGLL {each("AMD", "COR")} 0718/0722 0800", arrival).unread.is_empty()
}

test "a valid period of over 36 hours is refused" {
  expect decode("TAF EGLL 071700Z 0718/0906 24010KT 9999 SCT030=", arrival).hours.size == 36

  text = "TAF EGLL 071700Z {each("0718/0907", "0718/1824")} {each("24010KT 9999 SCT030", "CNL")}="
  expect decode(text, arrival) fails :bad_valid_period
  expect (decode(text, arrival).summary catch problem { explain(problem) })
    == "the valid period runs backward, is over 36 hours long, or doesn't fit the arrival date"
}

test "that limit doesn't apply to NIL, or to a section's own period" {
  expect decode("TAF EGLL 071700Z 0718/1824 NIL=", arrival) fails :missing("EGLL")

  rest = " {each("BECMG", "TEMPO", "PROB30")} 0718/1824 RA="
  period = forecast(rest).sections[1].period
  expect period.end - period.start == 270 * 3600
  expect unread(rest) == ""
}

test "a label in a heading doesn't make the forecast amended or corrected" {
  heading = "{each("AMD", "COR")} NOT SKED"
  headed = decode("{heading} {start}=", arrival)
  expect headed.header.station == "EGLL"
  expect not headed.header.is_amended and not headed.header.is_corrected
  expect headed.unread.map(group => (group.offset, group.size, group.reason))
    == [(0, 3, :heading), (4, 3, :heading), (8, 4, :heading)]
}
