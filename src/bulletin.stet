// Reads a whole bulletin into its header, sections and temperatures, and the groups left over.

part bulletin_rules

import time { Date }
import ./calendar { Period }
import ./groups { Unread, Verdicts, has_no_overlap, is_at, listed_in, split, words_of }
import ./header {
  Header, Problem, gives_valid_period, has_plain_header, is_header_of, plain_station_at,
  read_header,
}
import ./header_shape { starts_forecast, starts_forecast_spec }
import ./markers { starts_remarks, starts_remarks_spec }
import ./sections { Section, are_sections_of, read_sections }
import ./temperature {
  Temperature, are_temperatures_of, have_no_clash, read_temperatures, spells_temperature,
}

pub data Bulletin {
  header: Header,
  sections: List<Section>,
  // In the bulletin's order.
  temperatures: List<Temperature>,
  unread: List<Unread>,
  // An = came early, and another section of this forecast seems to follow it.
  is_cut_short: Bool,
}

pub fn Bulletin.read(text: [u8], arrival: Date) -> Bulletin fails Problem {
  claim if succeeds { result.header.valid.is_whole_hours() }
  claim if fails :canceled(withdrawn) { withdrawn.valid.is_whole_hours() }
  spec written = words_of(text, split(text))
  claim if succeeds { gives_valid_period(written, result.header.valid, arrival) }
  claim if has_plain_header(written, arrival) {
    succeeds and result.header.station.bytes == written[plain_station_at(written)]
  }

  claim if succeeds {
    every group in result.unread { group.size > 0 and group.offset + group.size <= text.size }
  }

  claim if succeeds {
    accounts_for_all(
      written,
      result.header,
      result.sections,
      result.temperatures,
      listed_in(result.unread, split(text)),
    )
  }

  claim if succeeds {
    has_no_overlap(result.unread) and every group in result.unread {
      any span in split(text) { is_at(group, span) }
    }
  }

  claim if succeeds {
    valid = result.header.valid
    have_no_clash(result.temperatures) and every found in result.temperatures {
      valid.start <= found.at < valid.end
        and found.at % 3600 == 0
        and any word in written { spells_temperature(word, found, valid) }
    }
  }

  spans = split(text)
  upper = text.upper_ascii()
  words = spans.map(span => upper[span.start..span.end])
  prove words == written
  var verdicts = Verdicts.new(words.size)

  (header, body_start) = read_header(words, arrival, edit verdicts)
  body_end = find_body_end(words, body_start)
  sections = read_sections(words[..body_end], body_start, header.valid, edit verdicts)
  spec left = verdicts.reported()
  spec unknowns = verdicts.unknown()
  temperatures = read_temperatures(words[..body_end], body_start, header.valid, edit verdicts)
  read_tail(words, body_end, edit verdicts)
  spec reported = verdicts.reported()
  prove is_header_of(header, words, body_start, reported)
  prove are_sections_of(
    sections,
    words[..body_end],
    body_start,
    header.valid,
    left[..body_end],
    unknowns[..body_end],
  )
  prove are_temperatures_of(
    temperatures,
    words[..body_end],
    body_start,
    body_end,
    header.valid,
    unknowns,
    reported,
  )
  prove is_body_of(sections, temperatures, words[..body_end], body_start, header.valid, reported)
  prove accounts_for_all(words, header, sections, temperatures, reported)
  is_cut_short = has_section_after_end(words, body_end, header.valid)
  Bulletin { header, sections, temperatures, unread: verdicts.unread(spans), is_cut_short }
}

fn find_body_end(words: [[u8]], start: Size) -> Size {
  require start <= words.size
  claim start <= result <= words.size
  claim every at in start..result { not ends_body(words, at) }
  claim result == words.size or ends_body(words, result)

  for at in start..words.size {
    if words[at] == "=" or starts_remarks(words, at) or starts_forecast(words, at) { return at }
  }

  words.size
}

// Accounts for the groups from `start` on, which come after the last section.
fn read_tail(words: [[u8]], start: Size, edit verdicts: Verdicts) {
  require start <= words.size <= verdicts.size()
  claim verdicts.differ_only_in(old verdicts, start, words.size)
  claim every at in start..words.size { verdicts.reported()[at] or words[at] == "=" }

  var end = start
  while end < words.size and words[end] != "=" and not starts_forecast(words, end) { end += 1 }
  verdicts.reject(start, end, :remark)
  verdicts.reject(end, words.size, :after_end)
  if end < words.size and words[end] == "=" { verdicts.accept(end, end + 1) }
}

// Whether a marker that would have opened a section comes after an =, and before any next forecast.
fn has_section_after_end(words: [[u8]], body_end: Size, valid: Period) -> Bool {
  var at = body_end
  while at < words.size and not starts_forecast(words, at) {
    // A remark runs to the next =.
    if words[at] != "=" {
      at += 1
      continue
    }

    start = at + 1
    at = find_body_end(words, start)

    // This is only a trial, so the groups are still reported as coming after the end.
    var trial = Verdicts.new(at - start)
    if read_sections(words[start..at], 0, valid, edit trial).size > 1 { return true }
  }

  false
}
