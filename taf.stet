// Decodes a TAF, the coded forecast for an airport, into hourly conditions. All times are in UTC.

// A panic would take the C daemon down with it.
must not panic

part taf_rules

import time
import ./src/bulletin { Bulletin, accounts_for_all }
import ./src/calendar { UnixTime, seconds_per_hour }
import ./src/conditions { Conditions, Elements }
import ./src/groups { Unread, has_no_overlap, is_at, listed_in, split, words_of }
import ./src/header { Header, Problem, gives_valid_period, has_plain_header, plain_station_at }
import ./src/holders { Holding, Schedule, covers, find_holders, holds }
import ./src/sections { Section }
import ./src/stretches { Stretch, cut, must_cut_at }
import ./src/summary { summarize }
import ./src/temperature { Temperature, spells_temperature }
import ./src/timeline {
  Hour, has_exact_possibilities, has_exact_temperatures, hours, prevailing_at, shows,
}
import ./src/wording

// The date on which a bulletin arrived. January is month 1. A date that doesn't exist is a Problem.
pub data Arrival { year: Int, month: Int, day: Int }

pub data Forecast {
  header: Header,
  // The sections that were understood, in the bulletin's order. The first is the initial one.
  sections: List<Section>,
  // Each hour of the valid period, in order.
  hours: List<Hour>,
  // Plain English in ASCII, with a newline after each sentence.
  summary: Text,
  // The groups that have no part in the forecast, in the bulletin's order.
  unread: List<Unread>,
}

// Decodes one bulletin, which may hold any bytes. The result doesn't point into it.
export fn decode(bulletin: [u8], arrival: Arrival) -> Forecast fails Problem {
  spec spans = split(bulletin)
  spec words = words_of(bulletin, spans)
  spec arrived = time.Date.of(arrival.year, arrival.month, arrival.day)

  claim terminates

  // The valid period is the one that's written, on the dates that the arrival calls for.
  claim if succeeds {
    arrived is some(day) and gives_valid_period(words, result.header.valid, day)
  }

  // A bulletin with an ordinary header gives a forecast for its airport, whatever its body is like.
  claim if arrived is some(day) and has_plain_header(words, day) {
    succeeds and result.header.station.bytes == words[plain_station_at(words)]
  }

  // The timeline has each hour of the valid period exactly once.
  claim if succeeds {
    valid = result.header.valid
    result.hours.size * 3600 == valid.end - valid.start
      and every index, hour in result.hours { hour.start == valid.start + index * 3600 }
  }

  // A feed lines up the hours of different forecasts and cancellations.
  claim if succeeds { result.header.valid.is_whole_hours() }
  claim if fails :canceled(withdrawn) { withdrawn.valid.is_whole_hours() }

  // No wrong digit stretches a forecast over days.
  claim if succeeds { result.hours.size <= 36 }

  // The rules in src/timeline_rules.stet are about prevailing_at, so they hold of every hour.
  claim if succeeds {
    every hour in result.hours {
      hour.prevailing == prevailing_at(result.sections, hour.start)
    }
  }

  claim if succeeds {
    every hour in result.hours { has_exact_possibilities(result.sections, hour) }
  }

  // The header, the sections and the temperatures are what the groups say, and every other group is
  // reported. Each temperature is on its own hour.
  claim if succeeds {
    reported = listed_in(result.unread, spans)
    any temperatures: List<Temperature> {
      accounts_for_all(words, result.header, result.sections, temperatures, reported)
        and every hour in result.hours { has_exact_temperatures(temperatures, hour) }
        and every temperature in temperatures {
          any hour in result.hours { shows(hour, temperature) }
        }
    }
  }

  // Nobody is scored on a temperature that the bulletin doesn't give for that hour.
  claim if succeeds {
    every hour in result.hours {
      every temperature: Temperature {
        if shows(hour, temperature) {
          any word in words { spells_temperature(word, temperature, result.header.valid) }
        }
      }
    }
  }

  // Each report is of one whole group, and they're in the bulletin's order.
  claim if succeeds {
    has_no_overlap(result.unread) and every group in result.unread {
      any span in spans { is_at(group, span) }
    }
  }

  // C can use the positions without checking them.
  claim if succeeds {
    every group in result.unread {
      group.size > 0 and group.offset + group.size <= bulletin.size
    }
  }

  date = time.Date.of(arrival.year, arrival.month, arrival.day) else fail :bad_arrival_date
  parsed = Bulletin.read(bulletin, date)
  summary = summarize(parsed)
  Bulletin { header, sections, temperatures, unread, .. } = take parsed
  Forecast { header, sections, hours: hours(header.valid, sections, temperatures), summary, unread }
}

// One bulletin of a feed. Its text may hold any bytes.
pub data DatedBulletin { text: [u8], arrival: Arrival }

pub type Outcome = forecast(Forecast) | problem(Problem)

// The stretch of a bulletin that one forecast is written in.
pub data Entry {
  // An index into the bulletins that were passed in.
  bulletin: Size,
  // These count bytes of that bulletin.
  offset: Size,
  size: Size,
  // What `decode` gives for the stretch alone, but with unread positions from the bulletin's start.
  outcome: Outcome,
}

// What an entry says of an hour that it holds.
pub type Outlook = forecast(Hour) | canceled

pub data HeldHour {
  start: UnixTime,
  // The entry that holds it, as an index into the feed's entries.
  entry: Size,
  outlook: Outlook,
}

pub data Airport {
  station: Text,
  // Each hour that one of its forecasts or cancellations covers, in order. There may be gaps.
  hours: List<HeldHour>,
}

pub data Feed {
  // In the input's order. They cover each bulletin's bytes exactly once.
  entries: List<Entry>,
  // Each airport that has a forecast or a cancellation, in order of its code.
  airports: List<Airport>,
}

// Decodes every forecast in these bulletins, and says which one holds each hour at each airport.
// The result doesn't point into them.
export fn decode_feed(bulletins: [DatedBulletin]) -> Feed {
  claim terminates

  // Each byte is in one entry, and no forecast hides the next or changes what it gives.
  claim cover_exactly(result.entries, bulletins)
  claim miss_no_forecast(result.entries, bulletins)
  claim every entry in result.entries { is_decoded_alone(entry, bulletins) }

  // Each covered hour is listed exactly once, and comes whole from the entry that holds it.
  claim are_listed_once(result.airports)
  claim miss_no_hour(result.airports, result.entries)
  claim are_rightly_held(result.airports, result.entries)

  entries = read_entries(bulletins)
  airports = list_airports(entries)
  Feed { entries, airports }
}

fn read_entries(bulletins: [DatedBulletin]) -> List<Entry> {
  claim cover_exactly(result, bulletins)
  claim miss_no_forecast(result, bulletins)
  claim every entry in result { is_hourly(entry.outcome) }
  claim every entry in result { is_decoded_alone(entry, bulletins) }

  var entries = List<Entry>()
  for index, bulletin in bulletins {
    invariant cover_up_to(entries, bulletins, index, 0)

    stretches = cut(bulletin.text)
    for done, stretch in stretches {
      invariant miss_no_forecast(entries, bulletins[..index])
      invariant every at in 0..done { has_entry_at(entries, index, stretches[at].start) }
      invariant if done < stretches.size {
        cover_up_to(entries, bulletins, index, stretches[done].start)
      } else {
        cover_up_to(entries, bulletins, index + 1, 0)
      }

      entries.push(Entry {
        bulletin: index,
        offset: stretch.start,
        size: stretch.end - stretch.start,
        outcome: decode_stretch(bulletin, stretch),
      })
    }
  }

  entries
}

fn decode_stretch(bulletin: DatedBulletin, stretch: Stretch) -> Outcome {
  require stretch.end <= bulletin.text.size
  claim is_outcome_of(result, bulletin, stretch.start, stretch.end)
  claim is_hourly(result)

  text = bulletin.text[stretch.start..stretch.end]
  var forecast = decode(text, bulletin.arrival) catch problem { return :problem(problem) }
  for edit group in forecast.unread { group.offset += stretch.start }
  :forecast(forecast)
}

fn list_airports(entries: [Entry]) -> List<Airport> {
  proved require every entry in entries { is_hourly(entry.outcome) }
  claim are_listed_once(result)
  claim miss_no_hour(result, entries)
  claim are_rightly_held(result, entries)

  headers = entries.map(entry => entry.header())
  prove headers == headers_of(entries)
  find_holders(headers).map(schedule => airport_of(entries, schedule))
}

fn airport_of(entries: [Entry], schedule: Schedule) -> Airport {
  proved require every holding in schedule.holdings { has_hour(entries, holding) }
  claim result.station == schedule.station and result.hours.size == schedule.holdings.size
  claim every at, holding in schedule.holdings {
    hour = result.hours[at]
    hour.start == holding.start and hour.entry == holding.entry and comes_whole(hour, entries)
  }

  hours = schedule.holdings.map(holding => held_hour(entries, holding))
  Airport { station: schedule.station, hours }
}

// Only a forecast or a cancellation has a header, so only those hold hours.
fn Entry.header(self) -> Header? {
  match @outcome {
    :forecast(forecast) => forecast.header
    :problem(:canceled(header)) => header
    :problem(_) => none
  }
}

fn held_hour(entries: [Entry], holding: Holding) -> HeldHour {
  proved require has_hour(entries, holding)
  claim result.start == holding.start and result.entry == holding.entry
  claim comes_whole(result, entries)

  Holding { start, entry } = holding
  outlook: Outlook = match entries[entry].outcome {
    :forecast(forecast) =>
      :forecast(forecast.hours[(start - forecast.header.valid.start) / seconds_per_hour])
    :problem(_) => :canceled
  }

  HeldHour { start, entry, outlook }
}

// Puts an hour's prevailing or possible conditions into the words that the summary uses.
export fn describe(conditions: Conditions) -> Text {
  wording.describe(Elements {
    wind: conditions.wind,
    visibility: conditions.visibility,
    weather: if conditions.weather.is_empty() { none } else { conditions.weather },
    sky: conditions.sky,
  })
}

// Says in a few words why a bulletin gave no forecast.
export fn explain(problem: Problem) -> Text { "{problem}" }
