// How a feed's entries stand to its bulletins, and its airports to its entries.

part of taf

// Whether the entries go through the bulletins in order, and have each byte exactly once.
spec fn cover_exactly(entries: [Entry], bulletins: [DatedBulletin]) -> Bool {
  cover_up_to(entries, bulletins, bulletins.size, 0)
}

// The same, but only as far as this byte of this bulletin.
spec fn cover_up_to(
  entries: [Entry],
  bulletins: [DatedBulletin],
  bulletin: Int,
  offset: Int,
) -> Bool {
  comes_next(entries, entries.size, bulletins, bulletin, offset) and every at, entry in entries {
    comes_next(entries, at, bulletins, entry.bulletin, entry.offset)
  }
}

// Whether this byte of this bulletin is where the first `count` entries leave off.
spec fn comes_next(
  entries: [Entry],
  count: Int,
  bulletins: [DatedBulletin],
  bulletin: Int,
  offset: Int,
) -> Bool {
  last = entries.get(count - 1) else return bulletin == 0 and offset == 0
  source = bulletins.get(last.bulletin) else return false
  end = last.offset + last.size
  if end == source.text.size {
    bulletin == last.bulletin + 1 and offset == 0
  } else {
    bulletin == last.bulletin and offset == end
  }
}

// Whether each forecast that comes after another starts an entry, whatever that other one gave.
spec fn miss_no_forecast(entries: [Entry], bulletins: [DatedBulletin]) -> Bool {
  every index, bulletin in bulletins {
    every offset in 0..bulletin.text.size {
      if must_cut_at(bulletin.text, offset) { has_entry_at(entries, index, offset) }
    }
  }
}

spec fn has_entry_at(entries: [Entry], bulletin: Int, offset: Int) -> Bool {
  any entry in entries { entry.bulletin == bulletin and entry.offset == offset }
}

spec fn is_decoded_alone(entry: Entry, bulletins: [DatedBulletin]) -> Bool {
  bulletins.get(entry.bulletin) is some(bulletin)
    and is_outcome_of(entry.outcome, bulletin, entry.offset, entry.offset + entry.size)
}

// Whether this is what `decode` gives for the bulletin's bytes from `start` up to `end`.
spec fn is_outcome_of(outcome: Outcome, bulletin: DatedBulletin, start: Int, end: Int) -> Bool {
  if not 0 <= start <= end <= bulletin.text.size { return false }
  (text, arrival) = (bulletin.text[start..end], bulletin.arrival)
  match outcome {
    :forecast(moved) => decode(text, arrival) returns alone and is_moved(moved, alone, start)
    :problem(problem) => decode(text, arrival) fails problem
  }
}

// Whether this is that forecast, with its unread groups `offset` bytes further on.
spec fn is_moved(moved: Forecast, alone: Forecast, offset: Int) -> Bool {
  moved.header == alone.header
    and moved.sections == alone.sections
    and moved.hours == alone.hours
    and moved.summary == alone.summary
    and moved.unread.size == alone.unread.size
    and every at, group in moved.unread {
      first = alone.unread[at]
      group.offset == first.offset + offset
        and group.size == first.size
        and group.reason == first.reason
    }
}

// Whether its period is whole hours, and a forecast has each of them.
spec fn is_hourly(outcome: Outcome) -> Bool {
  match outcome {
    :forecast(forecast) => {
      valid = forecast.header.valid
      valid.is_whole_hours()
        and forecast.hours.size * 3600 == valid.end - valid.start
        and every index, hour in forecast.hours { hour.start == valid.start + index * 3600 }
    }
    :problem(:canceled(header)) => header.valid.is_whole_hours()
    :problem(_) => true
  }
}

spec fn headers_of(entries: [Entry]) -> [Header?] {
  entries.map(entry => match entry.outcome {
    :forecast(forecast) => forecast.header
    :problem(:canceled(header)) => header
    :problem(_) => none
  })
}

// Whether the entry that's said to hold this hour has it.
spec fn has_hour(entries: [Entry], holding: Holding) -> Bool {
  holding.entry < entries.size
    and is_hourly(entries[holding.entry].outcome)
    and headers_of(entries)[holding.entry] is some(header)
    and covers(header, header.station, holding.start)
}

// Whether the hour says just what its entry does of that time.
spec fn comes_whole(held: HeldHour, entries: [Entry]) -> Bool {
  holder = entries.get(held.entry) else return false
  match held.outlook {
    :forecast(hour) => hour.start == held.start
      and holder.outcome is :forecast(forecast)
      and any own in forecast.hours { own == hour }
    :canceled => holder.outcome is :problem(:canceled(_))
  }
}

// Whether the airports are in order of their codes, each with some hours, which are in order too.
spec fn are_listed_once(airports: [Airport]) -> Bool {
  every at in 1..airports.size { airports[at - 1].station < airports[at].station }
    and every airport in airports {
      hours = airport.hours
      hours.size > 0 and every at in 1..hours.size { hours[at - 1].start < hours[at].start }
    }
}

// Whether each hour of each forecast and cancellation is in its airport's timeline.
spec fn miss_no_hour(airports: [Airport], entries: [Entry]) -> Bool {
  every found in headers_of(entries) {
    if found is some(header) {
      any airport in airports {
        airport.station == header.station and every start: UnixTime {
          if covers(header, header.station, start) {
            any hour in airport.hours { hour.start == start }
          }
        }
      }
    }
  }
}

// Whether each hour names the entry that the rules give it to, and comes whole from that entry.
spec fn are_rightly_held(airports: [Airport], entries: [Entry]) -> Bool {
  every airport in airports {
    every hour in airport.hours {
      holds(headers_of(entries), hour.entry, airport.station, hour.start)
        and comes_whole(hour, entries)
    }
  }
}
