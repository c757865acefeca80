// What becomes of each group of a bulletin.

part of bulletin

// Whether each group is in the header, is in a section, is an =, or else is reported.
pub spec fn accounts_for_all(
  words: [[u8]],
  header: Header,
  sections: [Section],
  reported: [Bool],
) -> Bool {
  reported.size == words.size and any start in 0..=words.size {
    is_header_of(header, words, start, reported) and any end in start..=words.size {
      are_sections_of(sections, words[..end], start, header.valid, reported[..end])
        and every at in start..end { not ends_body(words, at) }
        and (end == words.size or ends_body(words, end))
        and every at in end..words.size { reported[at] or words[at] == "=" }
    }
  }
}

// The sections end at an =, a remark, or the start of another forecast.
spec fn ends_body(words: [[u8]], at: Int) -> Bool {
  opaque
  word = words.get(at) else return false
  word is "=" | "AMD" | "COR" | "LAST" | "METWATCH"
    or word.starts_with("RMK")
    or word.ends_with("RMK")
    or (word.size <= 4 and is_slip_of(word, "RMK") and word is not "RM" | "RK" | "RAK" | "RMA")
    or (word is "R" | "RM" and words.get(at + 1) is some("K"))
    or is_next_forecast(words, at)
}
