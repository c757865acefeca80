// How a forecast's header stands to the groups that it was read from.

part of header

// Whether this is what the first group with a period's shape spells.
pub spec fn gives_valid_period(words: [[u8]], valid: Period, arrival: Date) -> Bool {
  any at, word in words {
    spells_valid_period(word, valid, arrival)
      and every earlier in 0..at { not looks_like_period_spec(words[earlier]) }
  }
}

// Whether the groups begin as TAF KJFK 311730Z 3118/0124 does, perhaps with AMD or COR after the
// TAF, and with a period that fits the arrival date, and no NIL or CNL follows that.
pub spec fn has_plain_header(words: [[u8]], arrival: Date) -> Bool {
  at = plain_station_at(words)
  words.size >= at + 3
    and words[0] == "TAF"
    and words[at].size == 4
    and every c in words[at] { 'A' <= c <= 'Z' }
    and words[at + 1].size == 7
    and '0' <= words[at + 1][0] <= '9'
    and any valid: Period { spells_valid_period(words[at + 2], valid, arrival) }
    and not is_withdrawn(words, at + 3)
}

// Where a plain header has its airport.
pub spec fn plain_station_at(words: [[u8]]) -> Int {
  if words.get(1) is some("AMD" | "COR") { 2 } else { 1 }
}

// Whether the first group from `start` that isn't a label is NIL or CNL.
spec fn is_withdrawn(words: [[u8]], start: Int) -> Bool {
  0 <= start and any at in start..words.size {
    words[at] is "NIL" | "CNL" and every label in start..at { words[label] is "AMD" | "COR" }
  }
}

// Whether the header's groups end at `end`, which is after the valid period and any labels, and
// each group before that is either in the header or reported. No NIL or CNL comes next.
pub spec fn is_header_of(header: Header, words: [[u8]], end: Int, reported: [Bool]) -> Bool {
  end <= words.size <= reported.size
    and words.get(end) is not some("NIL" | "CNL")
    and every at in 0..end { reported[at] or is_in_header(words[at], header) }
    // Only the header's own labels count, and not those in a heading.
    and header.is_amended == any at in 0..end { words[at] == "AMD" and not reported[at] }
    and header.is_corrected == any at in 0..end { words[at] == "COR" and not reported[at] }
    and any period_at in 0..end {
      every at in 0..end { looks_like_period_spec(words[at]) == (at == period_at) }
        and not reported[period_at]
        and every at in period_at + 1..end { words[at] is "AMD" | "COR" }
    }
}

spec fn is_in_header(word: [u8], header: Header) -> Bool {
  word is "TAF" | "RTD"
    or (word == "AMD" and header.is_amended)
    or (word == "COR" and header.is_corrected)
    or (is_code_spec(word) and word == header.station.bytes)
    or (header.issued is some(issued) and spells_issue_time(word, issued, header.valid))
    or spells_period(word, header.valid, header.valid.start)
}

spec fn spells_issue_time(word: [u8], issued: Int, valid: Period) -> Bool {
  digits = if word.last() == 'Z' { word[..word.size - 1] } else { word }
  spells_minute(digits, issued, valid.start)
}
