// Checks which entry holds each of an airport's hours, and what the hour then says.

import ../taf { Arrival, DatedBulletin, Feed, decode_feed, describe }
import ./evening { start }
import ./feeds { feed_of, forecast_in, original }

const amendment = "TAF AMD EGLL 071930Z 0718/0722 18015KT BKN008="

// Lists the hours of the only airport, each with the entry that holds it.
fn holders(feed: Feed) -> Text {
  expect feed.airports.size == 1
  feed.airports[0].hours.map(hour => "{hour.start / 3600 % 24}:{hour.entry}").join(" ")
}

// Says what prevails in each of its hours, and then what's possible.
fn outlooks(feed: Feed) -> List<List<Text>> {
  feed.airports[0].hours.map(held => match held.outlook {
    :forecast(hour) =>
      [describe(hour.prevailing)] + hour.possible.map(option => describe(option.conditions))
    :canceled => []
  })
}

const fair =
  "wind from the southwest at 10 knots; visibility over 10 km; scattered clouds at 3,000 feet"

const rain =
  "wind from the southwest at 10 knots; visibility 4 km; rain; scattered clouds at 3,000 feet"

test "an amendment holds the hours that haven't begun, and nothing carries over into them" {
  expect holders(feed_of([original, amendment])) == "18:0 19:0 20:1 21:1"
  expect holders(feed_of([amendment, original])) == "18:1 19:1 20:0 21:0"

  low = "wind from the south at 15 knots; broken clouds at 800 feet"
  expect outlooks(feed_of(each([original, amendment], [amendment, original])))
    == [[fair], [fair, rain], [low], [low]]
}

test "with no earlier forecast, the first amendment holds the hours that have begun" {
  expect holders(feed_of([amendment, "TAF AMD EGLL 072030Z 0718/0722 20020KT CAVOK="]))
    == "18:0 19:0 20:0 21:1"
}

test "a cancellation holds hours, and a NIL doesn't" {
  feed = feed_of([
    original,
    "TAF AMD EGLL 071900Z 0718/0722 CNL=",
    "TAF EGLL 072040Z 0721/0723 27005KT CAVOK=",
    "TAF EGLL 072100Z NIL=",
  ])
  expect feed.entries.size == 4
  expect holders(feed) == "18:0 19:1 20:1 21:2 22:2"
  expect feed.airports[0].hours.map(hour => hour.outlook is :canceled)
    == [false, true, true, false, false]
}

test "an airport with only a cancellation is listed" {
  expect outlooks(feed_of(["TAF AMD EGLL 071900Z 0718/0720 CNL="])) == [[], []]
}

test "a refused amendment leaves the older forecast standing" {
  refused = amendment.replace("0718/0722", each("0718/O722", "0718/0922", "0718/0922 CNL"))
  expect feed_of([original, refused]).airports == feed_of([original]).airports
}

test "a correction wins a tie, and otherwise the later entry does" {
  feed = feed_of(["TAF COR EGLL 071700Z 0718/0720 24020KT 9999 SCT030=", original, original])
  expect holders(feed) == "18:0 19:0 20:2 21:2"

  windy = fair.replace("10 knots", "20 knots")
  expect outlooks(feed) == [[windy], [windy], [fair, rain], [fair, rain]]
}

test "a timeline runs through the end of a year, and skips the hours that nothing covers" {
  eve = Arrival { year: 2026, month: 12, day: 31 }
  new_year = Arrival { year: 2027, month: 1, day: 1 }
  feed = decode_feed([
    DatedBulletin { text: "TAF KJFK 312030Z 3121/0103 18012KT P6SM SKC=", arrival: eve },
    DatedBulletin { text: "TAF AMD KJFK 0100/0102 20015KT 2SM -SN OVC010=", arrival: new_year },
    DatedBulletin { text: "TAF KJFK 010430Z 0105/0107 27010KT P6SM SKC=", arrival: new_year },
  ])
  expect holders(feed) == "21:0 22:0 23:0 0:1 1:1 2:0 5:2 6:2"
  expect feed.airports[0].hours[3].start == 1_798_761_600  // The start of 2027.
}

test "an issue time that's days after the arrival is believed, so its amendment holds no hour" {
  feed = feed_of(["{start}=", "TAF AMD EGLL 171830Z 0718/0722 30030KT 0800 FG="])
  late = forecast_in(feed.entries[1])
  expect late.header.issued == 1_800_210_600  // 18:30 on 17 January.
  expect late.unread == []
  expect holders(feed) == "18:0 19:0 20:0 21:0"
}
