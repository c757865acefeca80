// Cuts a bulletin into stretches, one for each of its forecasts.

part stretches_rules

import ./calendar { Stamp, looks_like_period_spec, is_stamp, looks_like_period, number_at }
import ./conditions { Elements }
import ./groups { split, words_of }
import ./header {
  Layout, are_labels_and_time, could_be_stray, could_end_time, find_stray_word, follows_product,
  follows_taf, has_taf, is_english, is_english_spec, is_issuing_office, is_label, is_label_or_time,
  is_label_spec, starts_forecast_spec, is_period_or_nil, is_station, is_stray_word,
  is_wind_or_cloud, lay_out, parse_station, starts_forecast,
}
import ./markers { is_marker, is_marker_spec, starts_remarks, starts_remarks_spec }

// The bytes from `start` up to `end`.
pub data Stretch { start: Size, end: Size } where start <= end

pub fn cut(bulletin: [u8]) -> List<Stretch> {
  claim result.size > 0 and result[0].start == 0 and result[result.size - 1].end == bulletin.size
  claim every at in 1..result.size { result[at - 1].end == result[at].start < bulletin.size }
  claim every stretch in result { stretch.end <= bulletin.size }
  claim every offset in 0..bulletin.size {
    if must_cut_at(bulletin, offset) {
      any stretch in result { stretch.start == offset }
    }
  }

  spans = split(bulletin)
  upper = bulletin.upper_ascii()
  words = spans.map(span => upper[span.start..span.end])
  prove words == words_of(bulletin, spans)

  var stretches = List<Stretch>(), start: Size = 0
  later = find_later_forecasts(words)
  for done, at in later {
    invariant every next in done..later.size { start <= spans[later[next]].start }
    invariant stretches.size == done
    invariant if done > 0 { start == spans[later[done - 1]].start }
    invariant every past in 1..done { stretches[past].start == spans[later[past - 1]].start }

    end = spans[at].start
    stretches.push(Stretch { start, end })
    start = end
  }

  stretches.push(Stretch { start, end: bulletin.size })
  prove every index, at in later { stretches[index + 1].start == spans[at].start }
  stretches
}

// Returns the index of the group that each forecast starts at, apart from the first forecast.
fn find_later_forecasts(words: [[u8]]) -> List<Size> {
  claim every start in result { start < words.size }
  claim every later, start in result {
    every earlier in 0..later { result[earlier] < start }
  }

  claim every start in 0..words.size {
    every code_at in start..words.size {
      if is_later_forecast(words, start, code_at) { result.has(start) }
    }
  }

  var starts = List<Size>(), at: Size = 0, is_in_heading = true
  while at < words.size {
    invariant every start in starts { start < at }
    invariant if is_in_heading and not is_period_or_nil(words, at) {
      every earlier in 0..min(at, words.size) { not is_sign_of_forecast(words[earlier]) }
    }

    invariant every start in 0..at {
      every code in start..words.size {
        if is_later_forecast(words, start, code) { starts.has(start) }
      }
    }

    code_at = labels_end(words, at)
    prove none_starts_in(words, at + 1, code_at + 1)
    prove every code in at..words.size {
      if is_later_forecast(words, at, code) { code == code_at }
    }

    if words.get(at - 1) is some("=") and find_header_end(words, code_at) is some(end) {
      starts.push(at)
      at = end
    } else if has_taf(words[at..code_at]) or is_forecast_code(words, code_at) {
      if not is_in_heading { starts.push(at) }

      // A heading's office passes for a forecast if its time has a Z.
      if at < code_at or not follows_product(words, at) { is_in_heading = false }
      at = times_end(words, code_at)
    } else {
      if code_at < words.size and ends_heading(words[code_at]) { is_in_heading = false }
      at = code_at + 1
    }
  }

  starts
}

// The first forecast may not be known by its start, as in EGLC NIL=. Taken for a heading, it would
// hide the second.
fn ends_heading(word: [u8]) -> Bool {
  claim (result or word == "TAF") == is_sign_of_forecast(word)

  word is "=" | "NIL" | "CNL" or looks_like_period(word) or is_wind_or_cloud(word)
}

// After an =, a header is known by its shape alone. Returns the index of its period or NIL, if the
// group at `code_at` is its code, or could be a garbled one.
fn find_header_end(words: [[u8]], code_at: Size) -> Size? {
  claim if words.get(code_at) is some(code) and not is_label_spec(code) {
    (result is not none) == could_lead_header(words, code_at)
  }

  claim if result is some(end) {
    code_at < end and is_period_or_nil(words, end) and none_starts_in(words, code_at + 1, end)
  }

  code = try words.get(code_at)

  // These show that the = came early, and that the same forecast goes on.
  if code == "=" or is_marker(code) or is_english(code) or starts_remarks(words, code_at) {
    return none
  }

  end = labels_and_times_end(words, code_at + 1)
  if not ends_header(words, end) { return none }
  Layout { station_at, issue_start, issue_end, .. } = try lay_out(words[..end])
  has_sound_time = words[issue_start..issue_end] is [issued] and is_sound_time(issued)
  if station_at == code_at and (is_code(words, code_at) or has_sound_time) { end } else { none }
}

// Whether this is a day, an hour and a minute that could be real, and a Z.
fn is_sound_time(word: [u8]) -> Bool {
  claim result == is_sound_time_spec(word)

  digits = word.strip_suffix("Z") else return false
  digits.size == 6 and Stamp.parse(digits) is some(stamp) and 1 <= stamp.day <= 31
}

// Whether this is the airport code of a forecast, even with no TAF before it.
fn is_forecast_code(words: [[u8]], at: Size) -> Bool {
  claim if result { at < words.size and is_station(words[at]) }
  claim if is_known_by_code(words, at) and is_station(words[at]) { result }

  if not is_code(words, at) or is_english(words[at]) or is_issuing_office(words, at) {
    return false
  }

  if starts_forecast(words, at) { return true }
  words.get(at - 1) is some("=")
    and (words.get(at + 1) is some("NIL") or has_taf(words[at..times_end(words, at)]))
}

// Steps over the code at `code_at`, if there is one. If labels and times lead from it to a period
// or NIL, it steps over those too, since a TAF or a stray word among them starts no forecast.
fn times_end(words: [[u8]], code_at: Size) -> Size {
  claim if code_at < words.size and is_station(words[code_at]) {
    code_at < result <= words.size
  } else {
    result == code_at
  }

  claim if result > code_at + 1 {
    is_period_or_nil(words, result) and none_starts_in(words, code_at + 1, result)
  }

  if not is_code(words, code_at) { return code_at }
  at = labels_and_times_end(words, code_at + 1)
  if ends_header(words, at) { return at }
  if at < words.size and could_be_stray(words[at]) {
    end = labels_and_times_end(words, at + 1)
    if ends_header(words, end) and find_stray_word(words[..end]) == at {
      prove is_stray_word(words, at) and not follows_taf(words, at)
      prove every other in code_at..end { words[other] != "=" }
      prove every other in code_at + 1..=end { other == at or not is_station(words[other]) }
      return end
    }
  }

  code_at + 1
}

// Returns where the run of labels and times from `start` ends. A period isn't one of those.
fn labels_and_times_end(words: [[u8]], start: Size) -> Size {
  require start <= words.size
  claim start <= result <= words.size
  claim every at in start..result { is_label_or_time(words[at]) }
  claim result == words.size or not is_label_or_time(words[result])

  for at in start..words.size {
    word = words[at]
    if looks_like_period(word) or not (is_label(word) or could_end_time(word)) { return at }
  }

  words.size
}

fn ends_header(words: [[u8]], at: Size) -> Bool {
  words.get(at) is some(word) and (looks_like_period(word) or word == "NIL")
}

// Returns where the run of labels from `start` ends.
fn labels_end(words: [[u8]], start: Size) -> Size {
  require start <= words.size
  claim start <= result <= words.size
  claim every at in start..result { is_label_spec(words[at]) }
  claim result == words.size or not is_label_spec(words[result])

  var end = start
  while end < words.size and is_label(words[end]) { end += 1 }
  end
}

fn is_code(words: [[u8]], at: Size) -> Bool {
  at < words.size and parse_station(words[at]) is not none
}
