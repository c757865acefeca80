// Where a bulletin has to be cut, so that no forecast hides the next.

part of stretches

// Whether a forecast that comes after another starts at this byte.
pub spec fn must_cut_at(bulletin: [u8], offset: Int) -> Bool {
  opaque
  spans = split(bulletin)
  words = words_of(bulletin, spans)
  any start, span in spans {
    span.start == offset
      and any code_at in start..words.size { is_later_forecast(words, start, code_at) }
  }
}

// Whether these labels and this code start a forecast, after the signs of an earlier one.
spec fn is_later_forecast(words: [[u8]], start: Int, code_at: Int) -> Bool {
  is_header_start(words, start, code_at)
    and any earlier in 0..start { is_sign_of_forecast_spec(words[earlier]) }
}

spec fn is_sign_of_forecast_spec(word: [u8]) -> Bool {
  word is "TAF" | "NIL" | "CNL" | "="
    or looks_like_period_spec(word)
    or (Elements.parse(word) is some(named) and (named.wind is not none or named.sky is not none))
}
