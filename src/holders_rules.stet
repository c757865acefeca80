// Which entry holds an hour, in the rules' own terms and not by rank.

part of holders

// Whether an hour of this airport's forecast or cancellation begins at `start`.
pub spec fn covers(header: Header, station: Text, start: Int) -> Bool {
  header.station == station and header.valid.start <= start < header.valid.end and start % 3600 == 0
}

// Whether this entry covers the hour, and beats each other one that does.
pub spec fn holds(headers: [Header?], entry: Int, station: Text, start: Int) -> Bool {
  0 <= entry < headers.size
    and headers[entry] is some(header)
    and covers(header, station, start)
    and every other, found in headers {
      if found is some(rival) and covers(rival, station, start) {
        beats(header, rival, start) or (are_tied(header, rival) and other <= entry)
      }
    }
}

spec fn beats(header: Header, rival: Header, start: Int) -> Bool {
  (ours, theirs) = (issue_time(header), issue_time(rival))
  if ours != theirs {
    return theirs < ours <= start or (ours < theirs and start < theirs)
  }

  if header.is_corrected != rival.is_corrected { return header.is_corrected }
  header.is_amended and not rival.is_amended
}

spec fn are_tied(header: Header, rival: Header) -> Bool {
  issue_time(header) == issue_time(rival)
    and header.is_corrected == rival.is_corrected
    and header.is_amended == rival.is_amended
}

spec fn issue_time(header: Header) -> Int { header.issued else header.valid.start }

// Whether the first `count` entries have been seen, and this one leads them in this hour.
spec fn leads(
  leader: Leader,
  headers: [Header?],
  count: Int,
  station: Text,
  start: UnixTime,
) -> Bool {
  leader.entry < count <= headers.size
    and holds(headers[..count], leader.entry, station, start)
    and headers[leader.entry] is some(header)
    and leader.rank == rank_at(header, start)
}

// Whether this entry has taken the lead where it should, in its hours before `end`, and nowhere
// else.
spec fn are_contested(
  leaders: Map<UnixTime, Leader>,
  before: Map<UnixTime, Leader>,
  header: Header,
  entry: Size,
  end: Int,
) -> Bool {
  every start: UnixTime {
    rank = rank_at(header, start)
    takes_lead = covers(header, header.station, start)
      and start < end
      and not (before.get(start) is some(leader) and leader.rank > rank)
    leaders.get(start) == if takes_lead { Leader { entry, rank } } else { before.get(start) }
  }
}

// No hour is scored against hindsight, if any forecast for it was out when it began.
pub proof fn begun_hour_is_not_rewritten(
  headers: [Header?],
  entry: Size,
  timely: Header,
  start: UnixTime,
) {
  require holds(headers, entry, timely.station, start)
  require any found in headers { found == timely }
  require covers(timely, timely.station, start), issue_time(timely) <= start

  claim headers[entry] is some(holder) and issue_time(holder) <= start
}

// However the entries are ordered, an hour's holder has the same issue time and labels.
pub proof fn order_only_settles_ties(
  before: [Header?],
  after: [Header?],
  holders: (Size, Size),
  station: Text,
  start: UnixTime,
) {
  require is_permutation(before, after)
  require holds(before, holders.0, station, start), holds(after, holders.1, station, start)

  claim before[holders.0] is some(first)
    and after[holders.1] is some(second)
    and are_tied(first, second)
}
