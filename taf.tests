import ./src/conditions { elements_of }

const arrival = Arrival { year: 2027, month: 1, day: 31 }

// Decodes a forecast for the six hours from 21:00 on 31 January.
fn forecast(body: Str) -> Forecast { decode("TAF EGLL 312000Z 3121/0103 {body}=", arrival) }

fn conditions(groups: Str) -> Conditions { elements_of(groups).alone() }

fn prevailing(body: Str) -> List<Conditions> { forecast(body).hours.map(hour => hour.prevailing) }

// Lists each of these conditions for its number of hours.
fn runs(parts: [(Int, Str)]) -> List<Conditions> {
  parts.flat_map(((count, groups)) => List.filled(count, conditions(groups)))
}

test "the hours run through the end of the month" {
  starts = forecast("CAVOK").hours.map(hour => time.format(Moment.from_seconds(hour.start)))
  expect starts.map(start => start.first_bytes(16)) == [
    "2027-01-31T21:00", "2027-01-31T22:00", "2027-01-31T23:00",
    "2027-02-01T00:00", "2027-02-01T01:00", "2027-02-01T02:00",
  ]
}

test "a from section replaces everything, even what it doesn't name" {
  expect prevailing("27010G20KT 4000 RA BKN010 FM010000 9999")
    == runs([(3, "27010G20KT 4000 RA BKN010"), (3, "9999")])
}

test "a from section within an hour prevails from the next" {
  expect prevailing("4000 FM312201 9999") == runs([(2, "4000"), (4, "9999")])
}

test "a from section at the very start replaces the opening conditions" {
  expect prevailing("4000 RA FM312100 9999") == runs([(6, "9999")])
}

test "a becoming section changes what it names, once its period is over" {
  expect prevailing("27010KT 4000 RA BKN010 BECMG 3122/3124 VRB02KT BECMG 0100/0102 9999 NSW")
    == runs([
      (3, "27010KT 4000 RA BKN010"),
      (2, "VRB02KT 4000 RA BKN010"),
      (1, "VRB02KT 9999 BKN010"),
    ])
}

test "a pressure after a becoming section doesn't change the visibility" {
  expect prevailing("24010KT CAVOK BECMG 3122/3123 18015KT QNH 1013")
    == runs([(2, "24010KT CAVOK"), (4, "18015KT CAVOK")])
}

test "a from section replaces a change that was under way, or just complete" {
  expect prevailing("9999 BECMG 3122/{each("0100", "0101")} FG FM010000 8000")
    == runs([(3, "9999"), (3, "8000")])
}

test "sections that are out of order take effect by their times" {
  expect prevailing("1000 FM010100 3000 FM312300 2000")
    == runs([(2, "1000"), (2, "2000"), (2, "3000")])
  expect prevailing("1000 BECMG 3122/0101 3000 BECMG 3122/3123 2000")
    == runs([(2, "1000"), (2, "2000"), (2, "3000")])
  expect prevailing("1000 FM010000 3000 BECMG 3123/0100 FG") == runs([(3, "1000"), (3, "3000")])
}

test "temporary conditions never prevail" {
  marker = each("TEMPO", "INTER", "PROB30", "PROB40 TEMPO")
  expect prevailing("27010KT 9999 {marker} 3122/0101 18030KT 0800 +TSRA BKN005CB")
    == runs([(6, "27010KT 9999")])
}

fn possible(body: Str) -> List<List<Conditions>> {
  forecast(body).hours.map(hour => hour.possible.map(option => option.conditions))
}

test "a temporary section varies whatever prevails in each of its hours" {
  before = conditions("27010KT 3000 SHRA")
  after = conditions("VRB02KT 3000 SHRA")
  expect possible(
    "27010KT 9999 BECMG 3120/3121 8000 FM010000 VRB02KT 9999 TEMPO 3123/0101 3000 SHRA"
  ) == [[], [], [before], [after], [], []]
}

test "a change is possible until it prevails" {
  fog = conditions("27010KT 0500 FG")
  expect possible("27010KT 9999 BECMG 3122/3124 0500 FG") == [[], [fog], [fog], [], [], []]
}

test "a from section ends a temporary one that's written before it" {
  rain = conditions("9999 RA")
  expect possible("9999 TEMPO 3122/0102 RA FM010000 8000") == [[], [rain], [rain], [], [], []]
}

test "a from section doesn't end a temporary one that starts with it or later" {
  rain = conditions("8000 RA")
  expect possible("9999 TEMPO 0100/0102 RA FM{each("312300", "010000")} 8000")
    == [[], [], [], [rain], [rain], []]
}

test "a from section within an hour is possible in it, however short it is" {
  expect possible("27010KT 9999 FM312215 0500 FG FM312245 8000 TEMPO 3122/3123 RA")[1]
    == [conditions("0500 FG"), conditions("8000"), conditions("8000 RA")]
}

test "overlapping sections are separate possibilities" {
  hour =
    forecast("9999 TEMPO 3121/3123 RA PROB30 3121/3122 2000 PROB40 TEMPO 3120/0106 TS").hours[0]
  expect hour.possible.map(
    option => (option.section, option.kind, option.percent, option.conditions)
  )
    == [
      (1, :temporary, none, conditions("9999 RA")),
      (2, :chance, 30, conditions("2000")),
      (3, :temporary, 40, conditions("9999 TS")),
    ]
}

test "an arrival date that doesn't exist is refused" {
  (year, month, day) = each((2027, 2, 29), (2027, 0, 31), (2027, 13, 1), (Int.max_value(), 1, 31))
  expect decode("EGLL 3121/0103 CAVOK", Arrival { year, month, day }) fails :bad_arrival_date
}

test "each refusal is explained" {
  (text, why) = each(
    ("3121/0103 CAVOK", "the bulletin has no airport code before its times"),
    ("EGLL CAVOK", "the bulletin has no valid period, such as 3118/0124"),
    (
      "EGLL 3121/3103",
      "the valid period runs backward, is over 36 hours long, or doesn't fit the arrival date",
    ),
    ("EGLL 3121/0103 CNL", "the forecast for EGLL is canceled"),
  )
  expect (decode(text, arrival).summary catch problem { explain(problem) }) == why
}

expect explain(:bad_arrival_date) == "the arrival date isn't a real date"
expect explain(:missing("EGLL")) == "no forecast was issued for EGLL"
expect describe(conditions("00000KT 0200 FG")) == "calm; visibility 200 m; fog"
expect describe(conditions("SKC")) == "clear sky"
