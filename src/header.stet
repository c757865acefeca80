// Reads the start of a forecast, such as TAF AMD KJFK 311730Z 3118/0124.

part header_rules

import time { Date }
import ./calendar {
  Period, UnixTime, Window, looks_like_period_spec, read_valid_period, spells_minute, spells_period,
  spells_valid_period,
}
import ./groups { Verdicts }
import ./header_shape {
  Layout, find_stray_word, find_valid_period, has_taf, is_code, is_code_spec, lay_out,
}
import ./heading { is_issuing_office, is_wind_or_cloud }

pub data Header {
  // The airport's four-character ICAO code.
  station: Text,
  // None if the bulletin has no issue time, or a garbled one.
  issued: UnixTime?,
  valid: Period,
  is_amended: Bool,
  is_corrected: Bool,
}

// Why a bulletin gives no forecast.
pub type Problem =
  | bad_arrival_date
  | no_station
  | no_valid_period
  // The valid period runs backward, is over 36 hours long, or has a day that doesn't fit the
  // arrival date.
  | bad_valid_period
  // NIL: no forecast was issued for this airport.
  | missing(Text)
  // CNL: the airport's forecast for this period is withdrawn.
  | canceled(Header)

Problem is Shown {
  fn text(self) -> Text {
    match self {
      :bad_arrival_date => "the arrival date isn't a real date"
      :no_station => "the bulletin has no airport code before its times"
      :no_valid_period => "the bulletin has no valid period, such as 3118/0124"
      :bad_valid_period =>
        "the valid period runs backward, is over 36 hours long, or doesn't fit the arrival date"
      :missing(station) => "no forecast was issued for {station}"
      :canceled(header) => "the forecast for {header.station} is canceled"
    }
  }
}

// Returns the header, and the index of the first group after it.
pub fn read_header(words: [[u8]], arrival: Date, edit verdicts: Verdicts) -> (Header, Size)
    fails Problem {
  require words.size <= verdicts.size()
  claim if succeeds { result.0.valid.is_whole_hours() and result.1 <= words.size }
  claim if fails :canceled(withdrawn) { withdrawn.valid.is_whole_hours() }
  claim if succeeds { gives_valid_period(words, result.0.valid, arrival) }
  claim if has_plain_header(words, arrival) {
    succeeds and result.0.station.bytes == words[plain_station_at(words)]
  }

  claim if succeeds { verdicts.differ_only_in(old verdicts, 0, result.1) }
  claim if succeeds { is_header_of(result.0, words, result.1, verdicts.reported()) }

  site = find_header(words)

  // A plain header has just its issue time between its airport and its period.
  prove if has_plain_header(words, arrival) { site.period_at == plain_station_at(words) + 2 }
  prove if has_plain_header(words, arrival) { site.layout.station_at == site.period_at - 2 }

  station = parse_station(words[site.layout.station_at]) else fail :no_station
  if refusal(words, site, station) is some(problem) { fail problem }

  header = parse_header(words, site, station, arrival) else fail :bad_valid_period
  if words.get(site.end) is some("CNL") { fail :canceled(header) }

  // No other group so far could be taken for a period.
  prove every at in 0..site.end { looks_like_period_spec(words[at]) == (at == site.period_at) }

  record_verdicts(site, header, edit verdicts)
  prove not verdicts.reported()[site.period_at]
  (header, site.end)
}

// Where a bulletin's first header is written. Any AMD or COR after its period runs up to `end`.
data Site { layout: Layout, stray_at: Size?, period_at: Size, end: Size }
  where layout.issue_end <= period_at < end and (stray_at else 0) < period_at

// A feed's own heading may come first, and may look like an airport and a time. So the header is
// found by its valid period, and laid out backward from there.
fn find_header(words: [[u8]]) -> Site fails Problem {
  claim if succeeds {
    result.end <= words.size
      and every at in result.period_at + 1..result.end { words[at] is "AMD" | "COR" }
  }

  period_at = find_valid_period(words) else fail :no_valid_period
  stray_at = find_stray_word(words[..period_at])
  layout = lay_out(words[..period_at], stray_at) else fail :no_station

  var end = period_at + 1
  while end < words.size and words[end] is "AMD" | "COR" { end += 1 }
  Site { layout, stray_at, period_at, end }
}

// Says why this header gives no forecast, whatever its times are.
fn refusal(words: [[u8]], site: Site, station: Str) -> Problem? {
  require site.end <= words.size

  Site { layout, period_at, end, .. } = site
  if is_issuing_office(words, layout.station_at) { return :no_station }

  // If the real valid period was garbled, this one may be a remark's, as in NOT SKED 0100/0103.
  is_labeled = has_taf(words[layout.start..period_at])
  if not is_labeled and words[..layout.start].any(is_wind_or_cloud) { return :no_valid_period }

  is_missing = words[period_at] == "NIL" or words.get(end) is some("NIL")
  if is_missing { :missing(station) } else { none }
}

// Returns none if the valid period can't be read.
fn parse_header(words: [[u8]], site: Site, take station: Text, arrival: Date) -> Header? {
  require site.end <= words.size

  Layout { start, issue_start, issue_end, .. } = site.layout
  valid = try read_valid_period(words[site.period_at], arrival)
  Header {
    station,
    issued: read_issue_time(words[issue_start..issue_end], valid),
    valid,
    is_amended: words[start..site.end].any(word => word == "AMD"),
    is_corrected: words[start..site.end].any(word => word == "COR"),
  }
}

// The header's groups are understood, apart from a stray word and an issue time that's garbled.
fn record_verdicts(site: Site, header: Header, edit verdicts: Verdicts) {
  require site.end <= verdicts.size()

  Layout { start, issue_start, issue_end, .. } = site.layout
  verdicts.reject(0, start, :heading)
  verdicts.accept(start, site.end)
  if site.stray_at is some(at) { verdicts.reject(at, at + 1, :unknown) }
  if header.issued is none { verdicts.reject(issue_start, issue_end, :unknown) }
}

fn parse_station(word: [u8]) -> Text? {
  claim (result is not none) == is_code_spec(word)
  claim if result is some(station) { station.bytes == word }

  if is_code(word) { try word.utf8() } else { none }
}

fn read_issue_time(groups: [[u8]], valid: Period) -> UnixTime? {
  claim if result is some(issued) {
    groups.size == 1 and spells_issue_time(groups[0], issued, valid)
  }

  [group] = groups else return none
  Window.around(valid.start).read_time(group.strip_suffix("Z") else group)
}
