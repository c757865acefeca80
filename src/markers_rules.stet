// The shapes of markers, notes and remarks, as NOTES.md lists them.

part of markers

// Whether the group is part of a marker, sound or garbled, or starts a note.
pub spec fn is_marker_spec(word: [u8]) -> Bool {
  ends_in_time = word.size >= 7 and every c in word[word.size - 6..] { '0' <= c <= '9' }
  (word.size >= 9 and looks_like_period_spec(word[word.size - 9..]))
    or is_odds_spec(word)
    or resembles_spec(word, "TEMPO")
    or resembles_spec(word, "INTER")
    or resembles_spec(word, "BECMG")
    or word is "FM" | "F" | "WND" | "RM" | "RK" | "RAK" | "RMA"
    or word is "QNH" | "Q" | "AFT" | "TIL" | "TILL" | "TL" | "BY" | "RISK"
    or (word.starts_with("FM") and any c in word { '0' <= c <= '9' })
    or (ends_in_time and (word.size <= 8 or word[word.size - 7] == 'M'))
}

pub spec fn is_odds_spec(word: [u8]) -> Bool {
  word.starts_with("PROB") or resembles_spec(word, "PROB30") or resembles_spec(word, "PROB40")
}

// Whether this group and the next are odds with a stray space in them, before a TEMPO or INTER.
pub spec fn starts_split_odds_spec(words: [[u8]], at: Int) -> Bool {
  if not 0 <= at < words.size - 2 or words[at + 2] is not "TEMPO" | "INTER" { return false }
  (first, rest) = (words[at], words[at + 1])
  (0 < first.size < 6 and has_odds_shape(first + rest))
    or (first == "PRO" and rest is "30" | "40")
    or (first == "PROB" and rest == "0")
}

pub spec fn spells_odds(word: [u8], percent: Int) -> Bool {
  has_odds_shape(word) and percent == (Int(word[4]) - 48) * 10 + Int(word[5]) - 48
}

spec fn has_odds_shape(word: [u8]) -> Bool {
  word.size == 6 and word.starts_with("PROB") and '0' <= word[4] <= '9' and '0' <= word[5] <= '9'
}

// Whether the word is the keyword with anything in place of one letter, or is a piece of it.
spec fn resembles_spec(word: [u8], keyword: [u8]) -> Bool {
  (word.size >= 2 and keyword.starts_with(word))
    or (word.size >= 3 and keyword.ends_with(word))
    or any at in 0..keyword.size { matches_around(word, keyword, at) }
}

spec fn matches_around(word: [u8], keyword: [u8], at: Int) -> Bool {
  opaque
  0 <= at < keyword.size and word.starts_with(keyword[..at]) and word.ends_with(keyword[at + 1..])
}

pub spec fn starts_remarks_spec(words: [[u8]], at: Int) -> Bool {
  opaque
  word = words.get(at) else return false
  word is "AMD" | "COR" | "LAST" | "METWATCH"
    or word.starts_with("RMK")
    or word.ends_with("RMK")
    or (is_one_slip_from(word, "RMK") and word is not "RM" | "RK" | "RAK" | "RMA")
    or (word is "R" | "RM" and words.get(at + 1) is some("K"))
}

// Whether the word is the keyword with one byte lost, changed or added.
spec fn is_one_slip_from(word: [u8], keyword: [u8]) -> Bool {
  added = word.size - keyword.size
  -1 <= added <= 1 and any at in 0..max(word.size, keyword.size) {
    word.starts_with(keyword[..at])
      and word.ends_with(keyword[if added == 1 { at } else { at + 1 }..])
  }
}
