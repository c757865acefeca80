// Compares a feed's airports with a model that applies the rules to one hour at a time.

import ../taf { Airport, Arrival, DatedBulletin, Feed, HeldHour, Outlook, decode, decode_feed }

// Times count from 20:00 on 31 January 2027. There are few, so that they often overlap and tie.
const first_hour = 1_801_425_600
type HalfHour = Int where 0 <= it <= 9
type StartHour = Int where 0 <= it <= 6
type Length = Int where 1 <= it <= 5

// These are in order of their codes.
table Station | code: Str {
  gatwick     | "EGKK"
  heathrow    | "EGLL"
}

type Body = sound | canceled | missing | refused

data Issue {
  station: Station,
  issued: HalfHour?,
  start: StartHour,
  length: Length,
  is_amended: Bool,
  is_corrected: Bool,
  body: Body,
  has_end_mark: Bool,
  // This tells its conditions from another's.
  knots: u8,
}

data Sending { first: Issue, more: List<Issue>, arrives_in_february: Bool }

fn Sending.issues(self) -> List<Issue> { [@first] + @more }

fn stamp(hour: Int) -> Text {
  if hour < 4 { "31{20 + hour}" } else { "01{(hour - 4).zero_pad(2)}" }
}

fn Issue.written(self) -> Text {
  var text = "TAF"
  if @is_amended { text.add(" AMD") }
  if @is_corrected { text.add(" COR") }
  text.add(" {@station.code} ")
  if @issued is some(half) { text.add("{stamp(half / 2)}{half % 2 * 3}0Z ") }

  period = "{stamp(@start)}/{stamp(@start + @length)}"
  knots = (@knots % 100).zero_pad(2)
  text.add(match @body {
    :sound => "{period} 270{knots}KT TEMPO 3123/0101 {knots}00 BECMG 0100/0102 BKN0{knots}"
      + " TX{knots}/{stamp(@start)}Z TNM{knots}/0101Z"
    :canceled => "{period} CNL"
    :missing => "NIL"
    :refused => "{period}? 270{knots}KT"
  })

  if @has_end_mark { text.add("=") }
  text
}

const january = Arrival { year: 2027, month: 1, day: 31 }
const february = Arrival { year: 2027, month: 2, day: 1 }

fn send(sendings: [Sending]) -> Feed {
  texts = sendings.map(sending => sending.issues().map(issue => issue.written()).join("\n"))
  decode_feed(List.filled_by(texts.size, index => DatedBulletin {
    text: texts[index].bytes,
    arrival: if sendings[index].arrives_in_february { february } else { january },
  }))
}

fn Issue.covers(self, station: Station, hour: Int) -> Bool {
  @station == station and @body is :sound | :canceled and @start <= hour < @start + @length
}

fn Issue.time(self) -> Int { @issued else (@start * 2) }

// Keeps the entries that pass a test, unless none does.
fn prefer(edit entries: List<Int>, passes: fn(Int) -> Bool) {
  if entries.any(passes) { entries.retain(passes) }
}

fn model_hour(issues: [Issue], station: Station, hour: Int) -> HeldHour? {
  var left = List<Int>()
  for index, issue in issues {
    if issue.covers(station, hour) { left.push(index) }
  }

  times = left.map(index => issues[index].time())
  time = try (times.filter(issued => issued <= hour * 2).max() else times.min())
  prefer(edit left, index => issues[index].time() == time)
  prefer(edit left, index => issues[index].is_corrected)
  prefer(edit left, index => issues[index].is_amended)

  entry = left[left.size - 1]
  holder = issues[entry]
  outlook: Outlook = if holder.body is :canceled {
    :canceled
  } else {
    :forecast(decode(holder.written(), january).hours[hour - holder.start])
  }

  HeldHour { start: first_hour + hour * 3600, entry, outlook }
}

test "a feed's airports are the model's" (sendings: List<Sending>) {
  issues = sendings.flat_map(sending => sending.issues())
  var expected = List<Airport>()
  for station in Station.all {
    var hours = List<HeldHour>()
    for hour in 0..12 {
      if model_hour(issues, station, hour) is some(held) { hours.push(held) }
    }

    if not hours.is_empty() { expected.push(Airport { station: station.code, hours }) }
  }

  feed = send(sendings)
  expect feed.entries.size == issues.size
  expect feed.airports == expected
}

fn Issue.ties_with(self, other: Issue) -> Bool {
  (@time(), @is_corrected, @is_amended) == (other.time(), other.is_corrected, other.is_amended)
}

// Every airport's hours, each with what was issued to hold it.
fn held_hours(sendings: [Sending]) -> List<(HeldHour, Issue)> {
  issues = sendings.flat_map(sending => sending.issues())
  hours = send(sendings).airports.flat_map(airport => airport.hours)
  hours.map(hour => (hour, issues[hour.entry]))
}

test "reordering the bulletins changes an hour only in a tie" (keyed: List<(u8, Sending)>) {
  before = held_hours(keyed.map(pair => pair.1))
  after = held_hours(keyed.sorted_by(pair => pair.0).map(pair => pair.1))
  expect before.size == after.size
  for index, (hour, holder) in before {
    (other_hour, other_holder) = after[index]
    expect (hour.start, holder.station) == (other_hour.start, other_holder.station)
    expect holder.ties_with(other_holder)
    if holder == other_holder { expect hour.outlook == other_hour.outlook }
  }
}
