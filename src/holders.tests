import ./calendar { Period }

// A forecast for these hours of 1 January 1970, which was issued at this minute of that day.
fn forecast(issued: Int?, first: Int, end: Int) -> Header {
  Header {
    station: "EGLL",
    issued: issued.map(minute => UnixTime(minute * 60)),
    valid: Period { start: first * 3600, end: end * 3600 },
    is_amended: false,
    is_corrected: false,
  }
}

// Lists each airport's code, and then each of its hours with the entry that holds it.
fn holders(headers: [Header?]) -> Text {
  airports = find_holders(headers).map(schedule => {
    hours = schedule.holdings.map(holding => "{holding.start / 3600}:{holding.entry}")
    "{schedule.station} {hours.join(" ")}"
  })

  airports.join(", ")
}

expect holders([]) == "" and holders([none]) == ""

test "airports and hours are in order, and the hours between forecasts are skipped" {
  gatwick = Header { ..forecast(0, 5, 6), station: "EGKK" }
  expect holders([forecast(0, 5, 7), none, gatwick, forecast(-90, -1, 1)])
    == "EGKK 5:2, EGLL -1:3 0:3 5:0 6:0"
}

test "a later forecast takes over, but not an hour that has begun" {
  expect holders([forecast(0, 1, 4), forecast(120, 1, 4)]) == "EGLL 1:0 2:1 3:1"
  expect holders([forecast(0, 1, 4), forecast(121, 1, 4)]) == "EGLL 1:0 2:0 3:1"
  expect holders([forecast(121, 1, 4), forecast(0, 1, 4)]) == "EGLL 1:1 2:1 3:0"
}

test "an older forecast holds again once a shorter one is over" {
  expect holders([forecast(0, 1, 4), forecast(30, 2, 3)]) == "EGLL 1:0 2:1 3:0"
}

test "if all were issued after an hour began, the first holds it" {
  expect holders([forecast(80, 1, 3), forecast(70, 1, 3), forecast(90, 1, 3)]) == "EGLL 1:1 2:2"
}

test "one with no issue time counts as issued when its period starts" {
  expect holders([forecast(none, 1, 3), forecast(59, 1, 3)]) == "EGLL 1:0 2:0"
  expect holders([forecast(61, 1, 3), forecast(none, 1, 3)]) == "EGLL 1:1 2:0"
}

test "a tie goes to a correction, then to an amendment, and then to the later entry" {
  plain = forecast(each(0, 90), 1, 2)
  amended = Header { ..plain, is_amended: true }
  corrected = Header { ..plain, is_corrected: true }
  rising = [plain, amended, corrected, Header { ..corrected, is_amended: true }]
  (first, second) = (each(0..4), each(0..4))
  expect holders([rising[first], rising[second]]) == "EGLL 1:{if first > second { 0 } else { 1 }}"
}

test "labels count only in a tie" {
  labeled = Header { ..forecast(0, 1, 2), is_amended: true, is_corrected: true }
  expect holders([forecast(1, 1, 2), labeled]) == "EGLL 1:0"
}
