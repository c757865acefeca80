// Reads the start of a forecast, such as TAF AMD KJFK 311730Z 3118/0124.

part header_rules

import time { Date }
import ./calendar {
  Period, UnixTime, Window, looks_like_period_spec, read_valid_period, spells_minute, spells_period,
  spells_valid_period,
}
import ./groups { Verdicts }
import ./header_shape {
  Layout, find_stray_word, find_valid_period, has_taf, is_code, is_code_spec, lay_out,
}
import ./heading { is_issuing_office, is_wind_or_cloud }

pub data Header {
  // The airport's four-character ICAO code.
  station: Text,
  // None if the bulletin has no issue time, or a garbled one.
  issued: UnixTime?,
  valid: Period,
  is_amended: Bool,
  is_corrected: Bool,
}

// Why a bulletin gives no forecast.
pub type Problem =
  | bad_arrival_date
  | no_station
  | no_valid_period
  // The valid period runs backward, is over 36 hours long, or has a day that doesn't fit the
  // arrival date.
  | bad_valid_period
  // NIL: no forecast was issued for this airport.
  | missing(Text)
  // CNL: the airport's forecast for this period is withdrawn.
  | canceled(Header)

Problem is Shown {
  fn text(self) -> Text {
    match self {
      :bad_arrival_date => "the arrival date isn't a real date"
      :no_station => "the bulletin has no airport code before its times"
      :no_valid_period => "the bulletin has no valid period, such as 3118/0124"
      :bad_valid_period =>
        "the valid period runs backward, is over 36 hours long, or doesn't fit the arrival date"
      :missing(station) => "no forecast was issued for {station}"
      :canceled(header) => "the forecast for {header.station} is canceled"
    }
  }
}

// Returns the header, and the index of the first group after it.
pub fn read_header(words: [[u8]], arrival: Date, edit verdicts: Verdicts) -> (Header, Size)
    fails Problem {
  require words.size <= verdicts.size()
  claim if succeeds { result.0.valid.is_whole_hours() and result.1 <= words.size }
  claim if fails :canceled(withdrawn) { withdrawn.valid.is_whole_hours() }
  claim if succeeds { gives_valid_period(words, result.0.valid, arrival) }
  claim if has_plain_header(words, arrival) {
    succeeds and result.0.station.bytes == words[plain_station_at(words)]
  }

  claim if succeeds { verdicts.differ_only_in(old verdicts, 0, result.1) }
  claim if succeeds { is_header_of(result.0, words, result.1, verdicts.reported()) }

  // A feed's own heading may come first, and may look like an airport and a time. So the header is
  // found by its valid period, and read backward from there.
  period_at = find_valid_period(words) else fail :no_valid_period
  stray_at = find_stray_word(words[..period_at])
  layout = lay_out(words[..period_at], stray_at)

  // A plain header has just its issue time between its airport and its period.
  prove if has_plain_header(words, arrival) { period_at == plain_station_at(words) + 2 }
  prove if has_plain_header(words, arrival) { layout?.station_at == period_at - 2 }

  Layout { start, station_at, issue_start, issue_end } = layout else fail :no_station
  station = parse_station(words[station_at]) else fail :no_station
  if is_issuing_office(words, station_at) { fail :no_station }

  // If the real valid period was garbled, this one may be a remark's, as in NOT SKED 0100/0103.
  is_labeled = has_taf(words[start..period_at])
  if not is_labeled and words[..start].any(is_wind_or_cloud) { fail :no_valid_period }

  var end = period_at + 1
  while end < words.size and words[end] is "AMD" | "COR" { end += 1 }
  is_missing = words[period_at] == "NIL" or (end < words.size and words[end] == "NIL")
  if is_missing { fail :missing(station) }

  valid = read_valid_period(words[period_at], arrival) else fail :bad_valid_period

  // No other group so far could be taken for a period.
  prove every at in 0..end { looks_like_period_spec(words[at]) == (at == period_at) }

  verdicts.reject(0, start, :heading)
  verdicts.accept(start, end)
  if stray_at is some(at) { verdicts.reject(at, at + 1, :unknown) }

  issued = read_issue_time(words[issue_start..issue_end], valid)
  if issued is none { verdicts.reject(issue_start, issue_end, :unknown) }
  prove not verdicts.reported()[period_at]
  prove every at in period_at + 1..end { words[at] is "AMD" | "COR" }

  header = Header {
    station,
    issued,
    valid,
    is_amended: words[start..end].any(word => word == "AMD"),
    is_corrected: words[start..end].any(word => word == "COR"),
  }

  if end < words.size and words[end] == "CNL" { fail :canceled(header) }
  (header, end)
}

fn parse_station(word: [u8]) -> Text? {
  claim (result is not none) == is_code_spec(word)
  claim if result is some(station) { station.bytes == word }

  if is_code(word) { try word.utf8() } else { none }
}

fn read_issue_time(groups: [[u8]], valid: Period) -> UnixTime? {
  claim if result is some(issued) {
    groups.size == 1 and spells_issue_time(groups[0], issued, valid)
  }

  [group] = groups else return none
  Window.around(valid.start).read_time(group.strip_suffix("Z") else group)
}
