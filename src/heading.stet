// Tells a feed's heading, such as FTUS41 KOKX 311700, from a forecast.

import ./calendar { is_digits }
import ./conditions { Elements }

// Whether the code at `at` is the one in a feed's heading, such as FTUS41 KOKX 311700.
pub fn is_issuing_office(words: [[u8]], at: Size) -> Bool {
  sent = words.get(at + 1) else return false
  follows_product(words, at) and sent.size == 6 and is_digits(sent)
}

// Whether the group before `at` is the first of a heading, such as FTUS41.
pub fn follows_product(words: [[u8]], at: Size) -> Bool {
  product = words.get(at - 1) else return false
  product.size == 6 and product[..2] is "FT" | "FC" and is_digits(product[4..])
}

// No heading has one of these, though its number or its office may pass for visibility or weather.
pub fn is_wind_or_cloud(word: [u8]) -> Bool {
  Elements.parse(word) is some(named) and (named.wind is not none or named.sky is not none)
}
