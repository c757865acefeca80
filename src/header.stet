// Reads the start of a forecast, such as TAF AMD KJFK 311730Z 3118/0124.

part header_rules

import time { Date }
import ./calendar {
  Period, UnixTime, Window, looks_like_period_spec, is_digits, looks_like_period, read_valid_period,
  spells_minute, spells_period, spells_valid_period,
}
import ./conditions { Elements }
import ./groups { Verdicts }
import ./markers { is_marker, is_marker_spec }
import ./wind { Wind }

pub data Header {
  // The airport's four-character ICAO code.
  station: Text,
  // None if the bulletin has no issue time, or a garbled one.
  issued: UnixTime?,
  valid: Period,
  is_amended: Bool,
  is_corrected: Bool,
}

// Why a bulletin gives no forecast.
pub type Problem =
  | bad_arrival_date
  | no_station
  | no_valid_period
  // The valid period runs backward, is over 36 hours long, or has a day that doesn't fit the
  // arrival date.
  | bad_valid_period
  // NIL: no forecast was issued for this airport.
  | missing(Text)
  // CNL: the airport's forecast for this period is withdrawn.
  | canceled(Header)

Problem is Shown {
  fn text(self) -> Text {
    match self {
      :bad_arrival_date => "the arrival date isn't a real date"
      :no_station => "the bulletin has no airport code before its times"
      :no_valid_period => "the bulletin has no valid period, such as 3118/0124"
      :bad_valid_period =>
        "the valid period runs backward, is over 36 hours long, or doesn't fit the arrival date"
      :missing(station) => "no forecast was issued for {station}"
      :canceled(header) => "the forecast for {header.station} is canceled"
    }
  }
}

// Returns the header, and the index of the first group after it.
pub fn read_header(words: [[u8]], arrival: Date, edit verdicts: Verdicts) -> (Header, Size)
    fails Problem {
  require words.size <= verdicts.size()
  claim if succeeds { result.0.valid.is_whole_hours() and result.1 <= words.size }
  claim if fails :canceled(withdrawn) { withdrawn.valid.is_whole_hours() }
  claim if succeeds { gives_valid_period(words, result.0.valid, arrival) }
  claim if has_plain_header(words, arrival) {
    succeeds and result.0.station.bytes == words[plain_station_at(words)]
  }

  claim if succeeds { verdicts.differ_only_in(old verdicts, 0, result.1) }
  claim if succeeds { is_header_of(result.0, words, result.1, verdicts.reported()) }

  // A feed's own heading may come first, and may look like an airport and a time. So the header is
  // found by its valid period, and read backward from there.
  period_at = find_valid_period(words) else fail :no_valid_period
  stray_at = find_stray_word(words[..period_at])
  layout = lay_out(words[..period_at], stray_at)

  // A plain header has just its issue time between its airport and its period.
  prove if has_plain_header(words, arrival) { period_at == plain_station_at(words) + 2 }
  prove if has_plain_header(words, arrival) { layout?.station_at == period_at - 2 }

  Layout { start, station_at, issue_start, issue_end } = layout else fail :no_station
  station = parse_station(words[station_at]) else fail :no_station
  if is_issuing_office(words, station_at) { fail :no_station }

  // If the real valid period was garbled, this one may be a remark's, as in NOT SKED 0100/0103.
  is_labeled = has_taf(words[start..period_at])
  if not is_labeled and words[..start].any(is_wind_or_cloud) { fail :no_valid_period }

  var end = period_at + 1
  while end < words.size and words[end] is "AMD" | "COR" { end += 1 }
  is_missing = words[period_at] == "NIL" or (end < words.size and words[end] == "NIL")
  if is_missing { fail :missing(station) }

  valid = read_valid_period(words[period_at], arrival) else fail :bad_valid_period

  // No other group so far could be taken for a period.
  prove every at in 0..end { looks_like_period_spec(words[at]) == (at == period_at) }

  verdicts.reject(0, start, :heading)
  verdicts.accept(start, end)
  if stray_at is some(at) { verdicts.reject(at, at + 1, :unknown) }

  issued = read_issue_time(words[issue_start..issue_end], valid)
  if issued is none { verdicts.reject(issue_start, issue_end, :unknown) }
  prove not verdicts.reported()[period_at]
  prove every at in period_at + 1..end { words[at] is "AMD" | "COR" }

  header = Header {
    station,
    issued,
    valid,
    is_amended: words[start..end].any(word => word == "AMD"),
    is_corrected: words[start..end].any(word => word == "COR"),
  }

  if end < words.size and words[end] == "CNL" { fail :canceled(header) }
  (header, end)
}

// Where a header's first group, its airport and its issue time are.
pub data Layout { start: Size, station_at: Size, issue_start: Size, issue_end: Size }
  where start <= station_at < issue_start <= issue_end

// Works backward through the groups before a valid period, passing over any stray word.
pub fn lay_out(words: [[u8]], stray_at: Size? = none) -> Layout? {
  claim if result is some(layout) {
    Layout { start, station_at, issue_start, issue_end } = layout
    are_labels_and_time(words, station_at + 1, issue_start, issue_end, words.size, stray_at)
      and every at in start..station_at { is_label_spec(words[at]) }
  }

  issue_end = labels_start(words, stray_at)
  issue_start = time_start(words[..issue_end])
  station_at = try Size.of(labels_start(words[..issue_start], stray_at) - 1)
  Layout { start: labels_start(words[..station_at]), station_at, issue_start, issue_end }
}

// Finds a header's stray word, as in TAF EGLL CORR 071700Z, in the groups before its valid period.
pub fn find_stray_word(words: [[u8]]) -> Size? {
  claim if result is some(at) { is_stray_before(words, at, words.size) }

  at = try words.find_last_where(could_be_stray)
  Layout { start, station_at, .. } = try lay_out(words, at)
  if at <= station_at or words[station_at + 1..at].any(could_be_stray) { return none }
  if parse_station(words[station_at]) is none or not has_taf(words[start..station_at]) {
    return none
  }

  // A code with a TAF of its own is a sound forecast's, which a header that's cut short mustn't
  // hide.
  has_own_taf = has_taf(words[labels_start(words[..at])..at])
  if has_own_taf and parse_station(words[at]) is not none { none } else { at }
}

// Whether this is AUTO, or a label with one letter or digit added.
pub fn could_be_stray(word: [u8]) -> Bool {
  claim result == could_be_stray_spec(word)

  [a, b, c, d] = word else return false
  has_label =
    is_label([b, c, d]) or is_label([a, c, d]) or is_label([a, b, d]) or is_label([a, b, c])
  word == "AUTO" or (has_label and word.all(byte => byte.is_letter() or byte.is_digit()))
}

// Whether another forecast starts at `at`. Some feeds leave out the = before it.
pub fn starts_forecast(words: [[u8]], at: Size) -> Bool {
  require at < words.size
  claim result == starts_forecast_spec(words, at)

  if words[at] == "TAF" { return true }
  if parse_station(words[at]) is none or is_english(words[at]) { return false }
  if words.get(at + 1) is some(issued)
      and issued.size == 7
      and issued[6] == 'Z'
      and is_digits(issued[..6]) {
    return true
  }

  // A garbled keyword such as TMPO, or the SHRA before a lost one, has a period after it too. So
  // may a word in a remark, but then no wind follows.
  if is_marker(words[at]) or Elements.parse(words[at]) is not none { return false }
  for next in at + 1..words.size - 1 {
    if looks_like_period(words[next]) { return Wind.parse(words[next + 1]) is not none }
    if not is_label(words[next]) and not could_end_time(words[next]) { return false }
  }

  false
}

// Notes and remarks put these before a time, where they'd pass for an airport code.
pub fn is_english(word: [u8]) -> Bool {
  word is "TILL" | "THRU" | "FROM" | "NEXT" | "LAST" | "RISK"
}

// Returns the index of the valid period, or of the NIL that stands in for it.
fn find_valid_period(words: [[u8]]) -> Size? {
  claim if result is some(at) { at < words.size }

  at = try words.find_where(word => looks_like_period(word) or word is "NIL" | "=")
  if words[at] == "=" { return none }

  // RISK starts a note, but not in the place where a header has its airport.
  if words[..at] is ["RISK"] | [.., "TAF" | "AMD" | "COR" | "RTD", "RISK"] { return at }

  belongs_to_section = at > 0 and is_marker(words[at - 1]) and not could_be_time(words[at - 1])
  if belongs_to_section { none } else { at }
}

// Whether the code at `at` is the one in a feed's heading, such as FTUS41 KOKX 311700.
pub fn is_issuing_office(words: [[u8]], at: Size) -> Bool {
  sent = words.get(at + 1) else return false
  follows_product(words, at) and sent.size == 6 and is_digits(sent)
}

// Whether the group before `at` is the first of a heading, such as FTUS41.
pub fn follows_product(words: [[u8]], at: Size) -> Bool {
  product = words.get(at - 1) else return false
  product.size == 6 and product[..2] is "FT" | "FC" and is_digits(product[4..])
}

// No heading has one of these, though its number or its office may pass for visibility or weather.
pub fn is_wind_or_cloud(word: [u8]) -> Bool {
  Elements.parse(word) is some(named) and (named.wind is not none or named.sky is not none)
}

fn read_issue_time(groups: [[u8]], valid: Period) -> UnixTime? {
  claim if result is some(issued) {
    groups.size == 1 and spells_issue_time(groups[0], issued, valid)
  }

  [group] = groups else return none
  Window.around(valid.start).read_time(group.strip_suffix("Z") else group)
}

// Returns where the issue time at the end of these groups starts, or their size if there's none. A
// space may have split it in two.
fn time_start(words: [[u8]]) -> Size {
  claim result <= words.size

  match words {
    [.., first, rest] if is_split_time(first, rest) => words.size - 2
    [.., last] if could_be_time(last) => words.size - 1
    else => words.size
  }
}

fn is_split_time(first: [u8], rest: [u8]) -> Bool {
  is_digits(first) and could_end_time(rest) and first.size + rest.size <= 7
}

pub fn could_end_time(word: [u8]) -> Bool { could_be_time(word) or word == "Z" }

// Its first byte may be garbled, if it's too long to be an airport code such as K1G4.
fn could_be_time(word: [u8]) -> Bool {
  (word.size >= 1 and word[0].is_digit()) or (word.size >= 6 and word[1].is_digit())
}

// Returns where the run of labels at the end of these groups starts. A stray word counts as one.
fn labels_start(words: [[u8]], stray_at: Size? = none) -> Size {
  claim result <= words.size
  claim every at in result..words.size { is_label_spec(words[at]) or stray_at == at }
  claim result == 0 or not (is_label_spec(words[result - 1]) or stray_at == result - 1)

  var start = words.size
  while start > 0 and (is_label(words[start - 1]) or stray_at == start - 1) { start -= 1 }
  start
}

pub fn has_taf(words: [[u8]]) -> Bool { words.any(word => word == "TAF") }

pub fn is_label(word: [u8]) -> Bool { word is "TAF" | "AMD" | "COR" | "RTD" }

pub fn parse_station(word: [u8]) -> Text? {
  claim (result is not none) == is_station(word)
  claim if result is some(station) { station.bytes == word }

  is_code = word.size == 4 and word[0].is_letter() and word.all(c => c.is_letter() or c.is_digit())
  if is_code { try word.utf8() } else { none }
}
