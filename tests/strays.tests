// Checks that a stray word in a header doesn't give its forecast to another airport.

import ../taf { decode }
import ./evening { reports, start }
import ./feeds { airports, feed_of, forecast_in, offsets, today }

test "a garbled label isn't the airport" {
  feed = feed_of(["{start}=", "TAF EGLL CORR 071700Z 0718/0722 18015KT BKN008="])
  expect offsets(feed) == [0, 0]
  expect airports(feed) == [("EGLL", 4)]
  expect feed.airports[0].hours.all(hour => hour.entry == 1)
  expect not forecast_in(feed.entries[1]).header.is_corrected
  expect reports(forecast_in(feed.entries[1])) == "9:unknown"
}

test "nor is AUTO" {
  forecast = decode("TAF EGLL 071700Z AUTO 0718/0722 24010KT 9999=", today)
  expect forecast.header == decode(start, today).header
  expect reports(forecast) == "17:unknown"
}

test "a real code that's like a label still has its forecast" {
  forecast = decode("TAF LTAF 071700Z 0718/0722 24010KT CAVOK=", today)
  expect forecast.header.station == "LTAF" and forecast.unread == []

  feed = feed_of(["TAF LTAC 071700Z LTAF 071700Z 0718/0722 24010KT CAVOK="])
  expect offsets(feed) == [0, 17]
  expect feed.entries[0].outcome == :problem(:no_valid_period)
  expect feed.entries[1].outcome == :forecast(forecast)
}
