// What the tests of feeds share.

import ../taf { Arrival, DatedBulletin, Feed, decode_feed }

pub const today = Arrival { year: 2027, month: 1, day: 7 }

pub const original = "TAF EGLL 071700Z 0718/0722 24010KT 9999 SCT030 TEMPO 0719/0722 4000 RA="

// Decodes bulletins that all arrived today.
pub fn feed_of(texts: [Str]) -> Feed {
  decode_feed(texts.map(text => DatedBulletin { text: text.bytes, arrival: today }))
}
