// Checks that the summary warns of a section that an early = has cut off.

import ./evening { forecast, unread, warning }
import ./listings { all_for }

test "a section after the end mark is left out, with a warning" {
  rest = "= FM072000 00000KT 0200 FG VV001="
  expect forecast(rest).hours == forecast("=").hours
  expect unread(rest) == all_for("after_end", "FM072000 00000KT 0200 FG VV001 =")
  expect forecast(rest).summary == forecast("=").summary + warning
}

test "that warning comes after the count of unread groups" {
  expect forecast(" XYZ= TEMPO 0719/0721 RA=").summary
    == forecast("=").summary + "This leaves out 1 group that couldn't be read.\n" + warning
}

test "the next forecast's sections get no warning" {
  rest = "= NNNN FTUK32 EGGY 071700 TAF EGKK 071700Z 0718/0722 20005KT 8000 BKN010"
    + " TEMPO 0719/0721 RA="
  expect forecast(rest).summary == forecast("=").summary
  expect forecast(rest).summary.lines().size == 2
}

test "a remark's marker gets no warning, but a remark stops at an end mark" {
  expect forecast(each("= RMK FM072000 MOD TURB=", " RMK FM072000 MOD TURB=")).summary
    == forecast("=").summary
  expect forecast("{each("", "=")} RMK MOD TURB= FM072000 0200 FG=").summary
    == forecast("=").summary + warning
}

table Piece    | text: Str {
  end_mark     | "="
  from         | "FM072000 00000KT 0200 FG"
  becoming     | "BECMG 0719/0720"
  temporary    | "INTER 0719/0721 RA"
  chance       | "PROB30 0720/0722 FG"
  with_odds    | "PROB40 TEMPO 0712/0719 TSRA"
  garbled      | "TEMP0 0719/0721 RA"
  no_period    | "TEMPO SN"
  too_late     | "FM072200 8000"
  backward     | "BECMG 0721/0719 BR"
  unknown      | "NNNN"
  next_by_taf  | "TAF EGKK"
  next_by_time | "EGKK 071700Z"
  next_by_wind | "EGKK 0718/0722 20005KT"
}

test "the summary warns, once, just when an end mark costs a section" (pieces: List<Piece>) {
  rest = pieces.map(piece => " {piece.text}").join("")
  ended = forecast(rest)
  is_short = ended.sections.size < forecast(rest.replace("=", "")).sections.size
  expect ended.summary.count(warning) == if is_short { 1 } else { 0 }
  expect ended.summary.ends_with(warning) == is_short
}
