// How a forecast's header stands to the groups that it was read from.

part of header

// Whether this is what the first group with a period's shape spells.
pub spec fn gives_valid_period(words: [[u8]], valid: Period, arrival: Date) -> Bool {
  any at, word in words {
    spells_valid_period(word, valid, arrival)
      and every earlier in 0..at { not looks_like_period_spec(words[earlier]) }
  }
}

// Whether the groups begin as TAF KJFK 311730Z 3118/0124 does, perhaps with AMD or COR after the
// TAF, and with a period that fits the arrival date, and no NIL or CNL follows that.
pub spec fn has_plain_header(words: [[u8]], arrival: Date) -> Bool {
  at = plain_station_at(words)
  words.size >= at + 3
    and words[0] == "TAF"
    and words[at].size == 4
    and every c in words[at] { 'A' <= c <= 'Z' }
    and words[at + 1].size == 7
    and '0' <= words[at + 1][0] <= '9'
    and any valid: Period { spells_valid_period(words[at + 2], valid, arrival) }
    and not is_withdrawn(words, at + 3)
}

// Where a plain header has its airport.
pub spec fn plain_station_at(words: [[u8]]) -> Int {
  if words.get(1) is some("AMD" | "COR") { 2 } else { 1 }
}

// Whether the first group from `start` that isn't a label is NIL or CNL.
spec fn is_withdrawn(words: [[u8]], start: Int) -> Bool {
  0 <= start and any at in start..words.size {
    words[at] is "NIL" | "CNL" and every label in start..at { words[label] is "AMD" | "COR" }
  }
}

// Whether the header's groups end at `end`, which is after the valid period and any labels, and
// each group before that is either in the header or reported. No NIL or CNL comes next.
pub spec fn is_header_of(header: Header, words: [[u8]], end: Int, reported: [Bool]) -> Bool {
  end <= words.size <= reported.size
    and words.get(end) is not some("NIL" | "CNL")
    and every at in 0..end { reported[at] or is_in_header(words[at], header) }
    // Only the header's own labels count, and not those in a heading.
    and header.is_amended == any at in 0..end { words[at] == "AMD" and not reported[at] }
    and header.is_corrected == any at in 0..end { words[at] == "COR" and not reported[at] }
    and any period_at in 0..end {
      every at in 0..end { looks_like_period_spec(words[at]) == (at == period_at) }
        and not reported[period_at]
        and every at in period_at + 1..end { words[at] is "AMD" | "COR" }
    }
}

spec fn is_in_header(word: [u8], header: Header) -> Bool {
  word is "TAF" | "RTD"
    or (word == "AMD" and header.is_amended)
    or (word == "COR" and header.is_corrected)
    or (is_station(word) and word == header.station.bytes)
    or (header.issued is some(issued) and spells_issue_time(word, issued, header.valid))
    or spells_period(word, header.valid, header.valid.start)
}

spec fn spells_issue_time(word: [u8], issued: Int, valid: Period) -> Bool {
  digits = if word.last() == 'Z' { word[..word.size - 1] } else { word }
  spells_minute(digits, issued, valid.start)
}

// A forecast is known by TAF, or by an airport code and a time that ends in Z. It's also known by a
// code that means nothing else, with the rest of a header and a wind after it.
pub spec fn starts_forecast_spec(words: [[u8]], at: Int) -> Bool {
  opaque
  word = words.get(at) else return false
  if word == "TAF" { return true }
  next = words.get(at + 1) else return false
  if not is_station(word) or is_english_spec(word) { return false }
  if next.size == 7 and next[6] == 'Z' and every c in next[..6] { '0' <= c <= '9' } { return true }
  not is_marker_spec(word)
    and Elements.parse(word) is none
    and any period_at in at + 1..words.size - 1 {
      looks_like_period_spec(words[period_at])
        and Wind.parse(words[period_at + 1]) is not none
        and every between in at + 1..period_at { is_label_or_time(words[between]) }
    }
}

pub spec fn is_english_spec(word: [u8]) -> Bool {
  word is "TILL" | "THRU" | "FROM" | "NEXT" | "LAST" | "RISK"
}

// The time may be garbled, or in pieces.
pub spec fn is_label_or_time(word: [u8]) -> Bool {
  if looks_like_period_spec(word) { return false }
  is_label_spec(word) or is_like_time(word) or word == "Z"
}

// A letter, and then three letters or digits.
pub spec fn is_station(word: [u8]) -> Bool {
  word.size == 4
    and every at, c in word { c is 'A'..='Z' | 'a'..='z' or (at > 0 and c is '0'..='9') }
}

// Whether this group is a stray word, which is between a header's code and its period or NIL.
pub spec fn is_stray_word(words: [[u8]], at: Int) -> Bool {
  any end in 0..words.size {
    is_period_or_nil(words, end) and is_stray_before(words, at, end)
  }
}

// The code has a TAF before it, and the other groups up to `end` are labels and one issue time.
pub spec fn is_stray_before(words: [[u8]], at: Int, end: Int) -> Bool {
  0 <= at < end <= words.size and could_be_stray_spec(words[at]) and any code_at in 0..at {
    is_station(words[code_at])
      and follows_taf(words, code_at)
      and any issue_start in code_at + 1..=end {
        any issue_end in issue_start..=end {
          are_labels_and_time(words, code_at + 1, issue_start, issue_end, end, at)
        }
      }
  }
}

// Whether a TAF is among the labels straight before this group.
pub spec fn follows_taf(words: [[u8]], at: Int) -> Bool {
  at <= words.size and any taf_at in 0..at {
    words[taf_at] == "TAF" and every label in taf_at..at { is_label_spec(words[label]) }
  }
}

// AUTO, or a label with one letter or digit added.
spec fn could_be_stray_spec(word: [u8]) -> Bool {
  word == "AUTO"
    or word.size == 4 and any at, c in word {
      c is 'A'..='Z' | 'a'..='z' | '0'..='9' and is_label_spec(word[..at] + word[at + 1..])
    }
}

// Whether the groups from `start` up to `end` are labels, apart from any issue time and stray word.
pub spec fn are_labels_and_time(
  words: [[u8]],
  start: Int,
  issue_start: Int,
  issue_end: Int,
  end: Int,
  stray_at: Int?,
) -> Bool {
  0 <= start <= issue_start <= issue_end <= end <= words.size
    and is_issue_time(words[issue_start..issue_end])
    and every at in start..end {
      is_label_spec(words[at]) or issue_start <= at < issue_end or stray_at == at
    }
}

// It may be missing, garbled or split in two.
spec fn is_issue_time(groups: [[u8]]) -> Bool {
  match groups {
    [] => true
    [whole] => is_like_time(whole)
    [first, rest] => first.size > 0
      and every c in first { '0' <= c <= '9' }
      and (is_like_time(rest) or rest == "Z")
      and first.size + rest.size <= 7
    else => false
  }
}

spec fn is_like_time(word: [u8]) -> Bool {
  (word.size > 0 and '0' <= word[0] <= '9') or (word.size > 5 and '0' <= word[1] <= '9')
}

pub spec fn is_period_or_nil(words: [[u8]], at: Int) -> Bool {
  words.get(at) is some(word) and (word == "NIL" or looks_like_period_spec(word))
}

pub spec fn is_label_spec(word: [u8]) -> Bool { word is "TAF" | "AMD" | "COR" | "RTD" }
