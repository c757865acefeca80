// Checks that a pressure, a time or a piece of a wind isn't taken for a visibility.

import ../taf { decode, describe }
import ../src/visibility { unlimited }
import ./evening { forecast, unread }
import ./feeds { today }
import ./listings { all_for, reports }

test "a pressure or a time after an unknown word isn't a visibility" {
  note = each("QFE 0998", "AT 1900")
  rest = " BECMG 0718/0719 18015KT {note} BKN010="
  expect forecast(rest).hours == forecast(" BECMG 0718/0719 18015KT BKN010=").hours
  expect describe(forecast(rest).hours[1].prevailing)
    == "wind from the south at 15 knots; visibility over 10 km; broken clouds at 1,000 feet"
  expect unread(rest) == all_for("unknown", note)
}

test "a visibility is still read after a garbled wind" {
  rest = " BECMG 0718/0719 18O15KT 4000 RA="
  expect describe(forecast(rest).hours[1].prevailing)
    == "wind from the southwest at 10 knots; visibility 4 km; rain; scattered clouds at 3,000 feet"
  expect unread(rest) == "18O15KT:unknown"
}

test "a number after an unknown word changes nothing, in any section" {
  marker = each("FM072000", "BECMG 0718/0719", "TEMPO 0718/0720", "PROB30 0718/0720")
  (before, after) = each(("", ""), ("18015KT", "RA BKN010"), ("4000", "RA"), ("RA", "4000"))
  note = "{each("T", "AT", "qfe", "ALTIMETER")} {each("0000", "0998", "9999")}"
  rest = " {marker} {before} {note} {after}"
  expect forecast(rest).sections == forecast(" {marker} {before} {after}").sections
  expect unread(rest) == all_for("unknown", note)
}

test "any other visibility is still read" {
  groups = each("RA 0800", "NSC SKC 0800", "QFE1 0800", "Q-E 0800", "QFE RA 0800", "QFE 1/2SM")
  expect forecast(" FM072000 {groups}").sections[1].elements.visibility is not none
  expect decode("EGLL {each("AMD", "COR")} 0718/0722 0800", today).unread.is_empty()
}

test "neither a correction's time nor a split wind prevails as a visibility" {
  text = "TAF EGLL 071830Z 0718/0722 COR 1830 30030G45KT 9999 BECMG 0719/0720 1801 5KT="
  decoded = decode(text, today)
  expect decoded.header.is_corrected
  expect decoded.hours.map(hour => describe(hour.prevailing))
    == List.filled(4, "wind from the northwest at 30 knots, gusting to 45; visibility over 10 km")
  expect reports(decoded) == all_for("unknown", "31 68 73")
}

test "no time after a header's last label changes the forecast" {
  labels = each("AMD", "COR", "amd cor")
  header = "TAF EGLL 071830Z 0718/0722 {labels}"
  body = each("", "30030G45KT 9999", "4000 RA", "CAVOK FM072000 0800 BECMG 0720/0721 1830")
  expected = decode("TAF {labels} EGLL 071830Z 0718/0722 {body}=", today)
  for hour in 0..24 {
    decoded = decode("{header} {hour.zero_pad(2)}{(hour * 2).zero_pad(2)} {body}=", today)
    expect decoded.header == expected.header and decoded.sections == expected.sections
    expect reports(decoded) == "{header.size + 1}:unknown"
  }
}

test "no piece of a wind that a space has split is a visibility, in any section" {
  marker = each("", "FM072000", "BECMG 0719/0720", "TEMPO 0719/0720", "PROB30 0719/0720")
  (before, after) = ("EGLL 0718/0722 {marker}", each("", "4000 RA", "CAVOK"))
  speed = each("05", "15", "105", "15G25", "70GP99") + each("KT", "MPS", "KMH")
  for direction in ["000", "010", "180", "360", "VRB"] {
    wind = direction + speed
    for cut in 1..wind.size {
      (first, rest) = (wind.first_bytes(cut), wind.last_bytes(wind.size - cut))

      // The end of 0 10105KT is a wind itself, and the KT of 18015 KT 4000 is a word before a
      // number.
      is_wind = cut == 1 and speed.starts_with("105") and direction is "000" | "010"
      groups = ["{first}", "{rest}"] + after.words().map(word => "{word}")
      lost = if is_wind {
        1
      } else if rest.bytes.all(c => c.is_letter()) and after == "4000 RA" {
        3
      } else {
        2
      }

      decoded = decode("{before} {groups.join(" ")}=", today)
      expect decoded.sections == decode("{before} {groups[lost..].join(" ")}=", today).sections
      expect decoded.unread.map(group => group.reason) == List.filled(lost, :unknown)
    }
  }
}

test "four digits that are neither are still a visibility" {
  text = each(
    "TAF COR EGLL 071830Z 0718/0722 1801",
    "EGLL AMD 0718/0722 1801",
    "EGLL 0718/0722 COR 24010KT 1801",
    "EGLL 0718/0722 1801 {each("24010KT", "KT", "5", "5K", "555KT", "5G10KT", "RA 5KT", "= 5KT")}",
  )
  expect decode(text, today).sections[0].elements.visibility?.meters == 1801
}

expect reports(decode("EGLL 0718/0722 {each("4000", "9999")} 5KT", today)) == "20:unknown"

test "such a number counts as any unread group does before a late wind" {
  text = "EGLL 0718/0722 COR {each("1830", "XY7Z")} RA 24010KT="
  expect reports(decode(text, today)) == "19:unknown 27:bad_section"
}

test "a real visibility is lost, and reported, if it would make a wind with the next group" {
  decoded = forecast(" BECMG 0719/0720 3000 15KT=")
  expect decoded.hours.size == 4
  expect decoded.hours.all(hour => hour.prevailing.visibility == unlimited)
  expect reports(decoded) == "63:unknown 68:unknown"
}

test "so is one straight after a header's last label" {
  decoded = decode("TAF EGLL 071830Z 0718/0722 AMD 9999 SCT030=", today)
  expect decoded.header.is_amended
  expect decoded.hours.map(hour => describe(hour.prevailing))
    == List.filled(4, "scattered clouds at 3,000 feet")
  expect reports(decoded) == "31:unknown"
}
