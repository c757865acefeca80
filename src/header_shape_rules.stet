// What counts as a header, and as each of its parts.

part of header_shape

// Whether a feed knows a header by these labels and this code, with some other group before them.
pub spec fn is_header_start(words: [[u8]], start: Int, code_at: Int) -> Bool {
  0 < start <= code_at < words.size
    and not is_label_spec(words[start - 1])
    and every at in start..code_at { is_label_spec(words[at]) }
    and (is_known_by_taf_or_code(words, start, code_at)
      or (words[start - 1] == "=" and could_lead_header_spec(words, code_at)))
}

pub spec fn no_header_starts_in(words: [[u8]], first: Int, end: Int) -> Bool {
  every start in first..end {
    every code_at in start..words.size { not is_header_start(words, start, code_at) }
  }
}

spec fn is_known_by_taf_or_code(words: [[u8]], start: Int, code_at: Int) -> Bool {
  0 <= start <= code_at < words.size
    and is_code_spec(words[code_at])
    and (any at in start..code_at { words[at] == "TAF" }
      or (is_known_by_code(words, code_at) and not is_stray_word(words, code_at)))
}

// A forecast is known by TAF, or by an airport code and a time that ends in Z. It's also known by a
// code that means nothing else, with the rest of a header and a wind after it.
pub spec fn starts_forecast_spec(words: [[u8]], at: Int) -> Bool {
  opaque
  word = words.get(at) else return false
  if word == "TAF" { return true }
  next = words.get(at + 1) else return false
  if not is_code_spec(word) or is_english_spec(word) { return false }
  if next.size == 7 and next[6] == 'Z' and every c in next[..6] { '0' <= c <= '9' } { return true }
  not is_marker_spec(word)
    and Elements.parse(word) is none
    and any period_at in at + 1..words.size - 1 {
      looks_like_period_spec(words[period_at])
        and Wind.parse(words[period_at + 1]) is not none
        and every between in at + 1..period_at { is_label_or_time(words[between]) }
    }
}

spec fn is_known_by_code(words: [[u8]], at: Int) -> Bool {
  before = words.get(at - 1) else return false
  after = words.get(at + 1) else return false
  could_be_office = before.size == 6 and before[..2] is "FT" | "FC" and after.size == 6
  (starts_forecast_spec(words, at) and not could_be_office)
    or (before == "=" and after == "NIL" and not is_english_spec(words[at]))
}

// Whether any labels and issue time lead from this group to a period or NIL. If it isn't a code, it
// needs a sound issue time, and it can't be one that has another meaning after an early =.
spec fn could_lead_header_spec(words: [[u8]], at: Int) -> Bool {
  opaque
  word = words.get(at) else return false
  if word == "=" or is_label_spec(word) { return false }
  not (is_marker_spec(word) or is_english_spec(word) or starts_remarks_spec(words, at))
    and any end in at + 1..words.size {
      is_period_or_nil_spec(words, end)
        and every between in at + 1..end { not looks_like_period_spec(words[between]) }
        and any issue_start in at + 1..=end {
          any issue_end in issue_start..=end {
            are_labels_and_time(words, at + 1, issue_start, issue_end, end, none)
              and (is_code_spec(word)
                or (issue_end == issue_start + 1 and is_sound_time_spec(words[issue_start])))
          }
        }
    }
}

// Whether this group is a stray word, which is between a header's code and its period or NIL.
spec fn is_stray_word(words: [[u8]], at: Int) -> Bool {
  any end in 0..words.size {
    is_period_or_nil_spec(words, end) and is_stray_before(words, at, end)
  }
}

// The code has a TAF before it, and the other groups up to `end` are labels and one issue time.
spec fn is_stray_before(words: [[u8]], at: Int, end: Int) -> Bool {
  0 <= at < end <= words.size and could_be_stray_spec(words[at]) and any code_at in 0..at {
    is_code_spec(words[code_at])
      and follows_taf(words, code_at)
      and any issue_start in code_at + 1..=end {
        any issue_end in issue_start..=end {
          are_labels_and_time(words, code_at + 1, issue_start, issue_end, end, at)
        }
      }
  }
}

// Whether a TAF is among the labels straight before this group.
spec fn follows_taf(words: [[u8]], at: Int) -> Bool {
  at <= words.size and any taf_at in 0..at {
    words[taf_at] == "TAF" and every label in taf_at..at { is_label_spec(words[label]) }
  }
}

// Whether the groups from `start` up to `end` are labels, apart from any issue time and stray word.
spec fn are_labels_and_time(
  words: [[u8]],
  start: Int,
  issue_start: Int,
  issue_end: Int,
  end: Int,
  stray_at: Int?,
) -> Bool {
  0 <= start <= issue_start <= issue_end <= end <= words.size
    and is_issue_time(words[issue_start..issue_end])
    and every at in start..end {
      is_label_spec(words[at]) or issue_start <= at < issue_end or stray_at == at
    }
}

pub spec fn is_period_or_nil_spec(words: [[u8]], at: Int) -> Bool {
  words.get(at) is some(word) and (word == "NIL" or looks_like_period_spec(word))
}

// The time may be garbled, or in pieces.
spec fn is_label_or_time(word: [u8]) -> Bool {
  if looks_like_period_spec(word) { return false }
  is_label_spec(word) or is_like_time(word) or word == "Z"
}

// It may be missing, garbled or split in two.
spec fn is_issue_time(groups: [[u8]]) -> Bool {
  match groups {
    [] => true
    [whole] => is_like_time(whole)
    [first, rest] => first.size > 0
      and every c in first { '0' <= c <= '9' }
      and (is_like_time(rest) or rest == "Z")
      and first.size + rest.size <= 7
    else => false
  }
}

spec fn is_like_time(word: [u8]) -> Bool {
  (word.size > 0 and '0' <= word[0] <= '9') or (word.size > 5 and '0' <= word[1] <= '9')
}

spec fn is_sound_time_spec(word: [u8]) -> Bool {
  word.size == 7 and word[6] == 'Z' and is_stamp(word[..6]) and 1 <= number_at(word, 0) <= 31
}

// A letter, and then three letters or digits.
pub spec fn is_code_spec(word: [u8]) -> Bool {
  word.size == 4
    and every at, c in word { c is 'A'..='Z' | 'a'..='z' or (at > 0 and c is '0'..='9') }
}

spec fn is_english_spec(word: [u8]) -> Bool {
  word is "TILL" | "THRU" | "FROM" | "NEXT" | "LAST" | "RISK"
}

// AUTO, or a label with one letter or digit added.
spec fn could_be_stray_spec(word: [u8]) -> Bool {
  word == "AUTO"
    or word.size == 4 and any at, c in word {
      c is 'A'..='Z' | 'a'..='z' | '0'..='9' and is_label_spec(word[..at] + word[at + 1..])
    }
}

spec fn is_label_spec(word: [u8]) -> Bool { word is "TAF" | "AMD" | "COR" | "RTD" }
