fn summary_of(text: Str) -> List<Text> {
  summary = summarize(Bulletin.read(text, time.Date { year: 2026, month: 12, day: 31 }))
  summary.lines().map(line => "{line}")
}

test "each section gets a line" {
  text = "TAF AMD EGLL 311700Z 3118/0124 24010KT 9999 TEMPO 3118/3122 -RA BECMG 3123/0101 BKN008"
    + " PROB30 0103/0106 FG PROB40 TEMPO 0106/0108 -DZ FM011230 00000KT SKC RMK ALL IS WELL="
  expect summary_of(text) == [
    "Amended forecast for EGLL, between 18:00 on 31 December and 00:00 on 2 January (UTC).",
    "From 18:00 on 31 December: wind from the southwest at 10 knots; visibility over 10 km.",
    "At times between 18:00 and 22:00 on 31 December: light rain.",
    "Changing between 23:00 on 31 December and 01:00 on 1 January to: broken clouds at 800 feet.",
    "A 30% chance between 03:00 and 06:00 on 1 January: fog.",
    "A 40% chance at times between 06:00 and 08:00 on 1 January: light drizzle.",
    "From 12:30 on 1 January: calm; clear sky.",
  ]
}

test "a summary owns up to what it leaves out" {
  expect summary_of("FTUK31 EGLL 3106/3112 SKC XYZ TEMPO 31 +TSRA") == [
    "Forecast for EGLL, between 06:00 and 12:00 on 31 December (UTC).",
    "From 06:00 on 31 December: clear sky.",
    "This leaves out 4 groups that couldn't be read.",
  ]
}

test "a single unread group is counted, and another airport's aren't" {
  expect summary_of("EGLL 3106/3112 SKC CLR= EGKK 3106/3112 XYZ").last()
    == "This leaves out 1 group that couldn't be read."
}

test "the title says whether it's corrected" {
  (labels, name) = each(("COR", "Corrected"), ("AMD COR", "Amended and corrected"))
  expect summary_of("TAF {labels} EGLL 3106/3112 SKC")[0].starts_with("{name} forecast for EGLL")
}

test "a section's period is given as written, even if a from section cuts it short" {
  expect summary_of("EGLL 3106/3112 SKC TEMPO 3107/3111 RA FM310900 NSC")[2]
    == "At times between 07:00 and 11:00 on 31 December: rain."
}
