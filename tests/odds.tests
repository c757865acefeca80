// Checks that a temporary section is never shown without its odds, even if they're garbled.

import ../taf { decode }
import ./evening { forecast, start, unread }
import ./feeds { today }
import ./listings { all_for }
import ./slips { garblings }

test "a storm whose odds are garbled is left out, and not shown without them" {
  (marker, count) = each(("PROB 30 TEMPO", 6), ("PROB3 0 TEMPO", 6), ("PRO30 INTER", 5))
  storm = "{marker} 0718/0720 3000 TSRA"
  rest = " {storm} BECMG 0719/0720 18015KT="
  without = forecast(" BECMG 0719/0720 18015KT=")
  expect forecast(rest).sections.map(section => section.kind) == [:initial, :becoming]
  expect forecast(rest).hours == without.hours
  expect unread(rest) == all_for("bad_section", storm)
  expect forecast(rest).summary
    == without.summary + "This leaves out {count} groups that couldn't be read.\n"
}

test "no slip in the odds gives a section that has none" {
  keyword = each("TEMPO", "INTER")
  for odds in garblings(each("PROB30", "PROB40")) {
    sections = decode(concat([start, " ", odds, " {keyword} 0718/0720 TSRA"]), today).sections
    has_odds = sections[1..].all(section => section.percent is not none)
    expect (odds.utf8_lossy(), has_odds) == (odds.utf8_lossy(), true)
  }
}

test "odds that a space has split are reported with their section, whatever comes before" {
  before = each("", " TEMPO 0719/0721", " FM072000 0200")
  (keyword, cut) = (each("TEMPO", "INTER"), each(1..6))
  for percent in 0..100 {
    odds = "PROB{percent.zero_pad(2)}"
    storm = "{odds.first_bytes(cut)} {odds.last_bytes(6 - cut)} {keyword} 0718/0720 TSRA"
    expect forecast("{before} {storm}").sections == forecast(before).sections
    expect unread("{before} {storm}") == all_for("bad_section", storm)
  }
}

test "a temporary section is kept after any other unread group" {
  (groups, reason) = each(
    ("XYZ", "unknown"),
    ("30", "unknown"),
    ("P", "unknown"),
    ("P ROB3X", "unknown"),
    ("PROB XYZ", "bad_section"),
    ("PROB 3", "bad_section"),
    ("PROB 300", "bad_section"),
    ("PROB 30 XYZ", "bad_section"),
    ("PRO30 0718/0720", "bad_section"),
  )
  rest = " {groups} TEMPO 0718/0720 3000 TSRA="
  expect forecast(rest).sections == forecast(" TEMPO 0718/0720 3000 TSRA=").sections
  expect unread(rest) == all_for(reason, groups)
}

test "garbled odds cost no other kind of section" {
  odds = each("PROB 30", "PRO30", "P ROB50")
  section = each("BECMG 0719/0720 RA", "FM072000 RA", "PROB40 TEMPO 0719/0720 RA")
  expect forecast(" {odds} {section}").sections == forecast(" {section}").sections
}
