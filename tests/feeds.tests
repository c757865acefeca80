// What the tests of feeds share.

import ../taf { Arrival, DatedBulletin, Entry, Feed, Forecast, decode_feed }

pub const today = Arrival { year: 2027, month: 1, day: 7 }

pub const original = "TAF EGLL 071700Z 0718/0722 24010KT 9999 SCT030 TEMPO 0719/0722 4000 RA="

// Decodes bulletins that all arrived today.
pub fn feed_of(texts: [Str]) -> Feed {
  decode_feed(texts.map(text => DatedBulletin { text: text.bytes, arrival: today }))
}

pub fn offsets(feed: Feed) -> List<Int> { feed.entries.map(entry => entry.offset) }

// Each airport's code, and how many hours it has.
pub fn airports(feed: Feed) -> List<(Text, Int)> {
  feed.airports.map(airport => (airport.station, airport.hours.size))
}

pub fn forecast_in(entry: Entry) -> Forecast {
  :forecast(forecast) = entry.outcome else panic("the entry has a problem")
  forecast
}
