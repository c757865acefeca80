import ./src/conditions { Conditions, Elements }

const arrival = Arrival { year: 2027, month: 1, day: 31 }

// Decodes a forecast for the six hours from 21:00 on 31 January.
fn forecast(body: Str) -> Forecast { decode("TAF EGLL 312000Z 3121/0103 {body}=", arrival) }

fn conditions(groups: Str) -> Conditions {
  var elements = Elements {}
  for word in groups.words() {
    expect elements.add(Elements.parse(word) else panic("a real group"))
  }

  elements.alone()
}

fn prevailing(body: Str) -> List<Conditions> { forecast(body).hours.map(hour => hour.prevailing) }

// Lists each of these conditions for its number of hours.
fn runs(parts: [(Int, Str)]) -> List<Conditions> {
  parts.flat_map(((count, groups)) => List.filled(count, conditions(groups)))
}

test "the hours run through the end of the month" {
  starts = forecast("CAVOK").hours.map(hour => time.format(Moment.from_seconds(hour.start)))
  expect starts.map(start => start.first_bytes(16)) == [
    "2027-01-31T21:00", "2027-01-31T22:00", "2027-01-31T23:00",
    "2027-02-01T00:00", "2027-02-01T01:00", "2027-02-01T02:00",
  ]
}

test "a from section replaces everything, even what it doesn't name" {
  expect prevailing("27010G20KT 4000 RA BKN010 FM010000 9999")
    == runs([(3, "27010G20KT 4000 RA BKN010"), (3, "9999")])
}

test "a from section within an hour prevails from the next" {
  expect prevailing("4000 FM312201 9999") == runs([(2, "4000"), (4, "9999")])
}

test "a from section at the very start replaces the opening conditions" {
  expect prevailing("4000 RA FM312100 9999") == runs([(6, "9999")])
}

test "a becoming section changes what it names, once its period is over" {
  expect prevailing("27010KT 4000 RA BKN010 BECMG 3122/3124 VRB02KT BECMG 0100/0102 9999 NSW")
    == runs([
      (3, "27010KT 4000 RA BKN010"),
      (2, "VRB02KT 4000 RA BKN010"),
      (1, "VRB02KT 9999 BKN010"),
    ])
}

test "a from section replaces a change that was under way, or just complete" {
  expect prevailing("9999 BECMG 3122/{each("0100", "0101")} FG FM010000 8000")
    == runs([(3, "9999"), (3, "8000")])
}

test "sections that are out of order take effect by their times" {
  expect prevailing("1000 FM010100 3000 FM312300 2000")
    == runs([(2, "1000"), (2, "2000"), (2, "3000")])
  expect prevailing("1000 BECMG 3122/0101 3000 BECMG 3122/3123 2000")
    == runs([(2, "1000"), (2, "2000"), (2, "3000")])
  expect prevailing("1000 FM010000 3000 BECMG 3123/0100 FG") == runs([(3, "1000"), (3, "3000")])
}

test "temporary conditions never prevail" {
  marker = each("TEMPO", "INTER", "PROB30", "PROB40 TEMPO")
  expect prevailing("27010KT 9999 {marker} 3122/0101 18030KT 0800 +TSRA BKN005CB")
    == runs([(6, "27010KT 9999")])
}

test "an arrival date that doesn't exist is refused" {
  (year, month, day) = each((2027, 2, 29), (2027, 0, 31), (2027, 13, 1), (Int.max_value(), 1, 31))
  expect decode("EGLL 3121/0103 CAVOK", Arrival { year, month, day }) fails :bad_arrival_date
}

expect explain(:missing("EGLL")) == "no forecast was issued for EGLL"
