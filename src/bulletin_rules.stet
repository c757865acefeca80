// What becomes of each group of a bulletin.

part of bulletin

// Whether each group is in the header, is in a section, is a temperature, is an =, or else is
// reported.
pub spec fn accounts_for_all(
  words: [[u8]],
  header: Header,
  sections: [Section],
  temperatures: [Temperature],
  reported: [Bool],
) -> Bool {
  reported.size == words.size and any start in 0..=words.size {
    is_header_of(header, words, start, reported) and any end in start..=words.size {
      is_body_of(sections, temperatures, words[..end], start, header.valid, reported)
        and every at in start..end { not ends_body(words, at) }
        and (end == words.size or ends_body(words, end))
        and every at in end..words.size { reported[at] or words[at] == "=" }
    }
  }
}

// Of the groups that the sections leave, the temperatures take some unknown ones, and the rest are
// reported.
spec fn is_body_of(
  sections: [Section],
  temperatures: [Temperature],
  words: [[u8]],
  start: Int,
  valid: Period,
  reported: [Bool],
) -> Bool {
  opaque
  any left: List<Bool> {
    any unknowns: List<Bool> {
      words.size <= left.size
        and words.size <= unknowns.size
        and are_sections_of(
          sections,
          words,
          start,
          valid,
          left[..words.size],
          unknowns[..words.size],
        )
        and are_temperatures_of(temperatures, words, start, words.size, valid, unknowns, reported)
        and every at in start..words.size { unknowns[at] or reported[at] == left[at] }
    }
  }
}

// The sections end at an =, a remark, or the start of another forecast.
spec fn ends_body(words: [[u8]], at: Int) -> Bool {
  opaque
  word = words.get(at) else return false
  word == "=" or starts_remarks_spec(words, at) or starts_forecast_spec(words, at)
}
