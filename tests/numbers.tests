// Checks that a correction's time, or a piece of a wind, isn't taken for a visibility.

import ../taf { decode, describe }
import ./evening { all_for, reports }
import ./feeds { today }

test "neither a correction's time nor a split wind prevails as a visibility" {
  text = "TAF EGLL 071830Z 0718/0722 COR 1830 30030G45KT 9999 BECMG 0719/0720 1801 5KT="
  decoded = decode(text, today)
  expect decoded.header.is_corrected
  expect decoded.hours.map(hour => describe(hour.prevailing))
    == List.filled(4, "wind from the northwest at 30 knots, gusting to 45; visibility over 10 km")
  expect reports(decoded) == all_for("unknown", "31 68 73")
}
