// Checks that plain English and garbled weather don't end a forecast.

import ../taf { describe }
import ./evening { all_for, forecast, reports, start, storm }
import ./feeds { airports, feed_of, forecast_in, offsets }

test "a storm prevails after an English word and a time" {
  (word, reason) = each(("TILL", "bad_section"), ("THRU", "unknown"))
  rest = " RA {word} 071900Z {storm}="
  decoded = forecast(rest)
  expect decoded.hours[..2] == forecast(" RA=").hours[..2]
  expect decoded.hours[2..].all(hour => describe(hour.prevailing).contains("thunderstorm"))
  expect reports(decoded) == all_for(reason, "50 55")
  expect decoded.summary.ends_with("This leaves out 2 groups that couldn't be read.\n")
  expect offsets(feed_of([start + rest])) == [0]
}

test "the time of the next forecast is part of a remark" {
  feed =
    feed_of(["{start} LAST NO AMDS AFT 072000Z NEXT 081100Z EGKK 071700Z 0718/0720 20005KT CAVOK="])
  expect offsets(feed) == [0, 85]
  expect airports(feed) == [("EGKK", 2), ("EGLL", 4)]
  expect reports(forecast_in(feed.entries[0])) == all_for("remark", "47 52 55 60 64 72 77")
}
