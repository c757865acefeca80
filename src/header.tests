import ./groups { split }

// Returns the header, the index after it, and why the groups before that were left out.
fn read_start(text: Str) -> (Header, Size, List<Text>) {
  spans = split(text)
  var verdicts = Verdicts.new(spans.size)
  words = spans.map(span => text.bytes[span.start..span.end])
  (header, end) = read_header(words, Date { year: 2027, month: 1, day: 31 }, edit verdicts)
  verdicts.accept(end, spans.size)
  (header, end, verdicts.unread(spans).map(group => "{group.reason.name}"))
}

const kennedy = Header {
  station: "KJFK",
  issued: 1_801_416_600,
  valid: Period { start: 1_801_418_400, end: 1_801_526_400 },
  is_amended: false,
  is_corrected: false,
}

expect read_start("TAF KJFK 311730Z 3118/0124 27010KT") == (kennedy, 4, [])
expect read_start("KJFK 311730 3118/0124") == (kennedy, 3, [])
expect read_start("TAF FMEE 311730Z 3118/0124").0.station == "FMEE"

test "a label may be anywhere in the header" {
  text = each(
    "TAF AMD KJFK 311730Z 3118/0124",
    "TAF KJFK AMD 311730Z 3118/0124",
    "TAF KJFK 311730Z 3118/0124 AMD",
  )
  expect read_start(text) == (Header { ..kennedy, is_amended: true }, 5, [])
  expect read_start(text.replace("AMD", "COR")) == (Header { ..kennedy, is_corrected: true }, 5, [])
}

test "a feed's heading isn't taken for the airport" {
  expect read_start("FTUS41 KOKX 311700\nTAF\nKJFK 311730Z 3118/0124")
    == (kennedy, 7, ["heading", "heading", "heading"])
  expect read_start("FTUS41 KOKX 311700\nTAF\nK?FK 311730Z 3118/0124") fails :no_station
}

test "an empty bulletin doesn't blame the office in its heading" {
  expect read_start("FTUS41 KOKX 311700 {each("", "TAF ")}NIL=") fails :no_station
}

test "a word in a remark isn't taken for the airport" {
  expect read_start(
    "TAF KJFK 311730Z 31?8/0124 27010KT P6SM SKC AMD NOT SKED 0100/0103="
  ) fails :no_valid_period
}

test "a heading may have words that look like a section's marker" {
  expect read_start("{each("00000123", "INTERNATIONAL")} TAF KJFK 311730Z 3118/0124")
    == (kennedy, 5, ["heading"])
}

test "a forecast can do without its issue time" {
  expect read_start("KJFK 3118/0124") == (Header { ..kennedy, issued: none }, 2, [])
  expect read_start("KJFK {each("3117Z", "3117300")} 3118/0124")
    == (Header { ..kennedy, issued: none }, 3, ["unknown"])
}

test "an issue time may be garbled at its start, or split in two" {
  expect read_start("KJFK ?11730Z 3118/0124")
    == (Header { ..kennedy, issued: none }, 3, ["unknown"])
  expect read_start("KJFK {each("311730 Z", "3117 30Z")} 3118/0124")
    == (Header { ..kennedy, issued: none }, 4, ["unknown", "unknown"])
}

test "a section's period isn't taken for the valid period" {
  expect read_start("KJFK 311730Z 31X8/0124 9999 TEMPO 0100/0102 RA") fails :no_valid_period
  expect read_start("KJFK 311730Z= EGLL 311700Z 3118/0124") fails :no_valid_period
}

expect read_start(each("", "METAR KJFK 311751Z 27010KT 10SM")) fails :no_valid_period
expect read_start("TAF 311730Z 3118/0124") fails :no_station
expect read_start("KJFK 311730Z 3118/3106") fails :bad_valid_period
expect read_start(each("KJFK 311730Z NIL=", "KJFK 311730Z 3118/0124 NIL=")) fails :missing("KJFK")

test "a cancellation says what it cancels" {
  expect read_start("TAF KJFK 311730Z 3118/0124 CNL=") fails :canceled(kennedy)
}

expect read_start("TAF KJFK RTD 311730Z 3118/0124") == (kennedy, 5, [])
expect read_start("TEMPO 3118/0124 RA") fails :no_valid_period
expect read_start("{each("", "1JFK ", "KJF ", "KJFKX ")}311730Z 3118/0124") fails :no_station
