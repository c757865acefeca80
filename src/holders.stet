// Works out which of an airport's forecasts and cancellations holds each hour.

import ./calendar { UnixTime, seconds_per_hour }
import ./header { Header }

// An hour at an airport, and the index of the entry that holds it.
pub data Holding { start: UnixTime, entry: Size }

pub data Schedule { station: Text, holdings: List<Holding> }

type Rank = (Bool, Int, Bool, Bool)

// The entry that leads in one hour, of those that have been seen.
data Leader { entry: Size, rank: Rank }

// Takes each entry's header, or none if it holds no hours. Returns the airports in order of their
// codes, each with its hours in order.
pub fn find_holders(headers: [Header?]) -> List<Schedule> {
  var airports = Map<Text, Map<UnixTime, Leader>>()
  for entry, found in headers {
    header = found else continue
    contest_hours(edit airports.get_or_insert(header.station, Map()), header, entry)
  }

  stations = airports.keys().sorted()
  stations.map(station => Schedule { station, holdings: in_order(airports[station]) })
}

// Gives an entry the lead in each hour of its valid period, unless an earlier entry outranks it.
fn contest_hours(edit leaders: Map<UnixTime, Leader>, header: Header, entry: Size) {
  for start in header.valid.start..header.valid.end by seconds_per_hour {
    rank = rank_at(header, start)
    is_outranked = leaders.get(start) is some(leader) and leader.rank > rank
    if not is_outranked { leaders[start] = Leader { entry, rank } }
  }
}

// One that was issued by the hour's start outranks any that was issued later. On either side of the
// start, the nearest to it wins.
fn rank_at(header: Header, start: UnixTime) -> Rank {
  issued = header.issued else header.valid.start
  (issued <= start, -(Int(issued) - start).abs(), header.is_corrected, header.is_amended)
}

fn in_order(leaders: Map<UnixTime, Leader>) -> List<Holding> {
  leaders.keys().sorted().map(start => Holding { start, entry: leaders[start].entry })
}
