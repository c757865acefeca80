// Works out which of an airport's forecasts and cancellations holds each hour.

part holders_rules

import ./calendar { UnixTime, seconds_per_hour }
import ./header { Header }

// An hour at an airport, and the index of the entry that holds it.
pub data Holding { start: UnixTime, entry: Size }

pub data Schedule { station: Text, holdings: List<Holding> }

type Rank = (Bool, Int, Bool, Bool)

// The entry that leads in one hour, of those that have been seen.
data Leader { entry: Size, rank: Rank }

// Takes each entry's header, or none if it holds no hours. Returns the airports in order of their
// codes, each with its hours in order.
pub fn find_holders(headers: [Header?]) -> List<Schedule> {
  proved require every found in headers {
    if found is some(header) { header.valid.is_whole_hours() }
  }

  claim every at in 1..result.size { result[at - 1].station < result[at].station }
  claim every schedule in result {
    schedule.holdings.size > 0 and every at in 1..schedule.holdings.size {
      schedule.holdings[at - 1].start < schedule.holdings[at].start
    }
  }

  claim every schedule in result {
    every holding in schedule.holdings {
      holds(headers, holding.entry, schedule.station, holding.start)
    }
  }

  claim every found in headers {
    if found is some(header) {
      any schedule in result {
        schedule.station == header.station and every start: UnixTime {
          if covers(header, header.station, start) {
            any holding in schedule.holdings { holding.start == start }
          }
        }
      }
    }
  }

  var airports = Map<Text, Map<UnixTime, Leader>>()
  for entry, found in headers {
    invariant every _, leaders in airports { leaders.size > 0 }
    invariant every station, leaders in airports {
      every start, leader in leaders { leads(leader, headers, entry, station, start) }
    }

    invariant every seen in 0..entry {
      if headers[seen] is some(earlier) {
        airports.get(earlier.station) is some(leaders) and every start: UnixTime {
          if covers(earlier, earlier.station, start) { leaders.has(start) }
        }
      }
    }

    header = found else continue
    contest_hours(edit airports.get_or_insert(header.station, Map()), header, entry)
  }

  stations = airports.keys().sorted()
  stations.map(station => Schedule { station, holdings: in_order(airports[station]) })
}

// Gives an entry the lead in each hour of its valid period, unless an earlier entry outranks it.
fn contest_hours(edit leaders: Map<UnixTime, Leader>, header: Header, entry: Size) {
  require header.valid.is_whole_hours()
  claim leaders.size > 0
  claim are_contested(leaders, old leaders, header, entry, header.valid.end)

  var start = header.valid.start
  while start < header.valid.end {
    invariant header.valid.start <= start <= header.valid.end and start % 3600 == 0
    invariant are_contested(leaders, old leaders, header, entry, start)

    rank = rank_at(header, start)
    is_outranked = leaders.get(start) is some(leader) and leader.rank > rank
    if not is_outranked { leaders[start] = Leader { entry, rank } }
    start += seconds_per_hour
  }
}

// One that was issued by the hour's start outranks any that was issued later. On either side of the
// start, the nearest to it wins.
fn rank_at(header: Header, start: UnixTime) -> Rank {
  issued = header.issued else header.valid.start
  (issued <= start, -(Int(issued) - start).abs(), header.is_corrected, header.is_amended)
}

fn in_order(leaders: Map<UnixTime, Leader>) -> List<Holding> {
  claim result.size == leaders.size
  claim every at in 1..result.size { result[at - 1].start < result[at].start }
  claim every holding in result { leaders.get(holding.start)?.entry == holding.entry }
  claim every start: UnixTime {
    if leaders.has(start) {
      any holding in result { holding.start == start }
    }
  }

  leaders.keys().sorted().map(start => Holding { start, entry: leaders[start].entry })
}
