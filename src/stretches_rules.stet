// Where a bulletin has to be cut, so that no forecast hides the next.

part of stretches

// Whether a forecast that comes after another starts at this byte.
pub spec fn must_cut_at(bulletin: [u8], offset: Int) -> Bool {
  opaque
  spans = split(bulletin)
  words = words_of(bulletin, spans)
  any start, span in spans {
    span.start == offset
      and any code_at in start..words.size { is_later_forecast(words, start, code_at) }
  }
}

// Whether these labels and this code start a forecast that comes after another.
spec fn is_later_forecast(words: [[u8]], start: Int, code_at: Int) -> Bool {
  0 < start <= code_at < words.size
    and not is_label_spec(words[start - 1])
    and every at in start..code_at { is_label_spec(words[at]) }
    and (is_known_after_another(words, start, code_at)
      or (words[start - 1] == "=" and could_lead_header(words, code_at)))
}

spec fn none_starts_in(words: [[u8]], first: Int, end: Int) -> Bool {
  every start in first..end {
    every code_at in start..words.size { not is_later_forecast(words, start, code_at) }
  }
}

// Whether a forecast is known by these labels and this code, after the signs of an earlier one.
spec fn is_known_after_another(words: [[u8]], start: Int, code_at: Int) -> Bool {
  0 <= start <= code_at < words.size
    and is_station(words[code_at])
    and (any at in start..code_at { words[at] == "TAF" }
      or (is_known_by_code(words, code_at) and not is_stray_word(words, code_at)))
    and any earlier in 0..start { is_sign_of_forecast(words[earlier]) }
}

// Whether any labels and issue time lead from this group to a period or NIL. If it isn't a code, it
// needs a sound issue time, and it can't be one that has another meaning after an early =.
spec fn could_lead_header(words: [[u8]], at: Int) -> Bool {
  opaque
  word = words.get(at) else return false
  if word == "=" or is_label_spec(word) { return false }
  not (is_marker_spec(word) or is_english_spec(word) or starts_remarks_spec(words, at))
    and any end in at + 1..words.size {
      is_period_or_nil(words, end)
        and every between in at + 1..end { not looks_like_period_spec(words[between]) }
        and any issue_start in at + 1..=end {
          any issue_end in issue_start..=end {
            are_labels_and_time(words, at + 1, issue_start, issue_end, end, none)
              and (is_station(word)
                or (issue_end == issue_start + 1 and is_sound_time_spec(words[issue_start])))
          }
        }
    }
}

spec fn is_sound_time_spec(word: [u8]) -> Bool {
  word.size == 7 and word[6] == 'Z' and is_stamp(word[..6]) and 1 <= number_at(word, 0) <= 31
}

spec fn is_known_by_code(words: [[u8]], at: Int) -> Bool {
  before = words.get(at - 1) else return false
  after = words.get(at + 1) else return false
  could_be_office = before.size == 6 and before[..2] is "FT" | "FC" and after.size == 6
  (starts_forecast_spec(words, at) and not could_be_office)
    or (before == "=" and after == "NIL" and not is_english_spec(words[at]))
}

spec fn is_sign_of_forecast(word: [u8]) -> Bool {
  word is "TAF" | "NIL" | "CNL" | "="
    or looks_like_period_spec(word)
    or (Elements.parse(word) is some(named) and (named.wind is not none or named.sky is not none))
}
