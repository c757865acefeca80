// Knows a header by its shape: labels, an airport's code, more labels and an issue time, and then a
// valid period or NIL, as in TAF AMD KJFK 311730Z 3118/0124.

part header_shape_rules

import ./calendar {
  Stamp, is_digits, is_stamp, looks_like_period, looks_like_period_spec, number_at,
}
import ./conditions { Elements }
import ./heading { is_issuing_office }
import ./markers { is_marker, is_marker_spec, starts_remarks, starts_remarks_spec }
import ./wind { Wind }

// Where a header's first group, its airport and its issue time are.
pub data Layout { start: Size, station_at: Size, issue_start: Size, issue_end: Size }
  where start <= station_at < issue_start <= issue_end

// Returns the index of the first header's valid period, or of the NIL that stands in for it.
pub fn find_valid_period(words: [[u8]]) -> Size? {
  claim if result is some(at) { at < words.size }

  at = try words.find_where(word => looks_like_period(word) or word is "NIL" | "=")
  if words[at] == "=" or ends_with_marker(words[..at]) { none } else { at }
}

// Whether a period after these groups would be a section's or a note's. An issue time may look like
// a marker, and so does RISK, which is a code where a header has its airport.
fn ends_with_marker(words: [[u8]]) -> Bool {
  match words {
    [] | ["RISK"] => false
    [.., before, "RISK"] => not is_label(before)
    [.., last] => is_marker(last) and not could_be_time(last)
  }
}

// Works backward through the groups before a valid period, passing over any stray word.
pub fn lay_out(words: [[u8]], stray_at: Size? = none) -> Layout? {
  claim if result is some(layout) {
    Layout { start, station_at, issue_start, issue_end } = layout
    are_labels_and_time(words, station_at + 1, issue_start, issue_end, words.size, stray_at)
      and every at in start..station_at { is_label_spec(words[at]) }
  }

  issue_end = labels_start(words, stray_at)
  issue_start = time_start(words[..issue_end])
  station_at = try Size.of(labels_start(words[..issue_start], stray_at) - 1)
  Layout { start: labels_start(words[..station_at]), station_at, issue_start, issue_end }
}

// Finds a header's stray word, as in TAF EGLL CORR 071700Z, in the groups before its valid period.
pub fn find_stray_word(words: [[u8]]) -> Size? {
  claim if result is some(at) { is_stray_before(words, at, words.size) }

  at = try words.find_last_where(could_be_stray)
  Layout { start, station_at, .. } = try lay_out(words, at)
  if at <= station_at or words[station_at + 1..at].any(could_be_stray) { return none }
  if not is_code(words[station_at]) or not has_taf(words[start..station_at]) { return none }

  // A code with a TAF of its own is a sound forecast's, which a header that's cut short mustn't
  // hide.
  has_own_taf = has_taf(words[labels_start(words[..at])..at])
  if has_own_taf and is_code(words[at]) { none } else { at }
}

// Whether another forecast starts at `at`. Some feeds leave out the = before it.
pub fn starts_forecast(words: [[u8]], at: Size) -> Bool {
  require at < words.size
  claim result == starts_forecast_spec(words, at)

  if words[at] == "TAF" { return true }
  if not is_code(words[at]) or is_english(words[at]) { return false }
  if words.get(at + 1) is some(issued)
      and issued.size == 7
      and issued[6] == 'Z'
      and is_digits(issued[..6]) {
    return true
  }

  // A garbled keyword such as TMPO, or the SHRA before a lost one, has a period after it too. So
  // may a word in a remark, but then no wind follows.
  if is_marker(words[at]) or Elements.parse(words[at]) is not none { return false }
  [period, wind, ..] = words[labels_and_times_end(words, at + 1)..] else return false
  looks_like_period(period) and Wind.parse(wind) is not none
}

// If a feed has a header at `start`, returns the first group that could start another. Any labels
// run from `start` up to `code_at`. A TAF or a stray word inside a header starts no second one.
pub fn skip_header(words: [[u8]], start: Size, code_at: Size) -> Size? {
  require start <= code_at <= words.size
  proved require code_at == words.size or not is_label_spec(words[code_at])
  claim if is_header_start(words, start, code_at) { result is not none }
  claim if result is some(next) {
    start < next and code_at <= next <= words.size and no_header_starts_in(words, code_at + 1, next)
  }

  // It stops just after the code, or at the header's period or NIL, and never just after an =.
  claim if result is some(next) and next > code_at { words[next - 1] != "=" }
  claim if result is some(next) and next > code_at {
    is_period_or_nil_spec(words, next) or (next == code_at + 1 and is_code_spec(words[code_at]))
  }

  is_after_taf = has_taf(words[start..code_at])
  has_code = words.get(code_at) is some(code) and is_code(code)
  has_airport = (has_code and is_after_taf)
    or (words.get(start - 1) is some("=") and could_lead_header(words, code_at))
    or (has_code and is_forecast_code(words, code_at))

  // If the rest of the header is broken, the next may start straight after its airport.
  if has_airport { return find_header_end(words, code_at) else (code_at + 1) }

  // A TAF starts a header even with no airport after it.
  if is_after_taf { code_at } else { none }
}

// Whether a feed takes this code for a forecast's airport, even with no TAF before it.
fn is_forecast_code(words: [[u8]], at: Size) -> Bool {
  require at < words.size
  proved require is_code_spec(words[at])
  claim if is_known_by_code(words, at) { result }

  if is_english(words[at]) or is_issuing_office(words, at) { return false }
  if starts_forecast(words, at) { return true }
  words.get(at - 1) is some("=")
    and (words.get(at + 1) is some("NIL")
      or (find_header_end(words, at) is some(end) and has_taf(words[at..end])))
}

// After an =, a header is known by its shape alone. Says whether the group at `at` is the code of
// such a header, or could be a garbled one.
fn could_lead_header(words: [[u8]], at: Size) -> Bool {
  proved require at >= words.size or not is_label_spec(words[at])
  claim result == could_lead_header_spec(words, at)

  code = words.get(at) else return false

  // These show that the = came early, and that the same forecast goes on.
  if code == "=" or is_marker(code) or is_english(code) or starts_remarks(words, at) {
    return false
  }

  end = find_header_end(words, at) else return false
  Layout { station_at, issue_start, issue_end, .. } = lay_out(words[..end]) else return false
  prove if station_at == at {
    are_labels_and_time(words, at + 1, issue_start, issue_end, end, none)
  }

  has_sound_time = words[issue_start..issue_end] is [issued] and is_sound_time(issued)
  station_at == at and (is_code(code) or has_sound_time)
}

// Returns the index of the period or NIL that labels, times and any stray word lead to from a code.
fn find_header_end(words: [[u8]], code_at: Size) -> Size? {
  require code_at < words.size
  proved require not is_label_spec(words[code_at]) and words[code_at] != "="
  claim if result is some(end) {
    code_at < end
      and is_period_or_nil_spec(words, end)
      and words[end - 1] != "="
      and every at in code_at + 1..end { not looks_like_period_spec(words[at]) }
      and no_header_starts_in(words, code_at + 1, end)
  }

  // With no stray word in the way, the end is always found.
  claim every end in code_at + 1..words.size {
    if is_period_or_nil_spec(words, end)
        and every at in code_at + 1..end { is_label_or_time(words[at]) } {
      result == end
    }
  }

  at = labels_and_times_end(words, code_at + 1)
  if is_period_or_nil(words, at) { return at }
  if at == words.size or not could_be_stray(words[at]) { return none }

  end = labels_and_times_end(words, at + 1)
  if not is_period_or_nil(words, end) or find_stray_word(words[..end]) != at { return none }
  prove is_stray_word(words, at) and not follows_taf(words, at)
  prove every other in code_at..end { words[other] != "=" }
  prove every other in code_at + 1..=end { other == at or not is_code_spec(words[other]) }
  end
}

fn is_period_or_nil(words: [[u8]], at: Size) -> Bool {
  words.get(at) is some(word) and (looks_like_period(word) or word == "NIL")
}

// Returns where the run of labels and times from `start` ends. A period isn't one of those.
fn labels_and_times_end(words: [[u8]], start: Size) -> Size {
  require start <= words.size
  claim start <= result <= words.size
  claim every at in start..result { is_label_or_time(words[at]) }
  claim result == words.size or not is_label_or_time(words[result])

  for at in start..words.size {
    word = words[at]
    if looks_like_period(word) or not (is_label(word) or could_end_time(word)) { return at }
  }

  words.size
}

// Returns where the run of labels from `start` ends.
pub fn labels_end(words: [[u8]], start: Size) -> Size {
  require start <= words.size
  claim start <= result <= words.size
  claim every at in start..result { is_label_spec(words[at]) }
  claim result == words.size or not is_label_spec(words[result])

  var end = start
  while end < words.size and is_label(words[end]) { end += 1 }
  end
}

// Returns where the run of labels at the end of these groups starts. A stray word counts as one.
fn labels_start(words: [[u8]], stray_at: Size? = none) -> Size {
  claim result <= words.size
  claim every at in result..words.size { is_label_spec(words[at]) or stray_at == at }
  claim result == 0 or not (is_label_spec(words[result - 1]) or stray_at == result - 1)

  var start = words.size
  while start > 0 and (is_label(words[start - 1]) or stray_at == start - 1) { start -= 1 }
  start
}

// Returns where the issue time at the end of these groups starts, or their size if there's none. A
// space may have split it in two.
fn time_start(words: [[u8]]) -> Size {
  claim result <= words.size

  match words {
    [.., first, rest] if is_split_time(first, rest) => words.size - 2
    [.., last] if could_be_time(last) => words.size - 1
    else => words.size
  }
}

fn is_split_time(first: [u8], rest: [u8]) -> Bool {
  is_digits(first) and could_end_time(rest) and first.size + rest.size <= 7
}

fn could_end_time(word: [u8]) -> Bool { could_be_time(word) or word == "Z" }

// Its first byte may be garbled, if it's too long to be an airport code such as K1G4.
fn could_be_time(word: [u8]) -> Bool {
  (word.size >= 1 and word[0].is_digit()) or (word.size >= 6 and word[1].is_digit())
}

// Whether this is a day, an hour and a minute that could be real, and a Z.
fn is_sound_time(word: [u8]) -> Bool {
  claim result == is_sound_time_spec(word)

  digits = word.strip_suffix("Z") else return false
  digits.size == 6 and Stamp.parse(digits) is some(stamp) and 1 <= stamp.day <= 31
}

pub fn is_code(word: [u8]) -> Bool {
  claim result == is_code_spec(word)

  word.size == 4 and word[0].is_letter() and word.all(c => c.is_letter() or c.is_digit())
}

// Notes and remarks put these before a time, where they'd pass for an airport code.
fn is_english(word: [u8]) -> Bool { word is "TILL" | "THRU" | "FROM" | "NEXT" | "LAST" | "RISK" }

// Whether this is AUTO, or a label with one letter or digit added.
fn could_be_stray(word: [u8]) -> Bool {
  claim result == could_be_stray_spec(word)

  [a, b, c, d] = word else return false
  has_label =
    is_label([b, c, d]) or is_label([a, c, d]) or is_label([a, b, d]) or is_label([a, b, c])
  word == "AUTO" or (has_label and word.all(byte => byte.is_letter() or byte.is_digit()))
}

pub fn has_taf(words: [[u8]]) -> Bool { words.any(word => word == "TAF") }

fn is_label(word: [u8]) -> Bool { word is "TAF" | "AMD" | "COR" | "RTD" }
