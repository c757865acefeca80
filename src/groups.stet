// Splits a bulletin into its groups, and keeps track of which have been understood.

// Why a group has no part in the forecast.
pub type Reason =
  // It isn't a wind, visibility, weather or cloud group, or a temperature for one of the forecast's
  // hours, or it's garbled.
  | unknown
  // It contradicts an earlier group of its section, is a ninth weather group or cloud layer, or is
  // a second high or low for one hour.
  | conflicting
  // It's in a section whose marker or time is garbled, or that's outside the valid period.
  | bad_section
  // It comes before the forecast, as a feed's heading does.
  | heading
  // It's free text at the end of the forecast.
  | remark
  // It comes after the forecast, and may be another airport's.
  | after_end

// A group that wasn't understood. Its offset and size count bytes of the bulletin.
pub data Unread { offset: Size, size: Size, reason: Reason }

pub data Span { start: Size, end: Size } where start < end

// Feeds pad their bulletins with control characters, including DEL, so those count as space.
fn is_blank(byte: u8) -> Bool { byte <= ' ' or byte == 0x7f }

// Finds the groups. The = that ends a forecast is one of its own, even with no space before it.
pub fn split(bulletin: [u8]) -> List<Span> {
  claim every span in result { is_group(bulletin, span) }
  claim are_in_order(result)

  // No byte is lost.
  claim every at, byte in bulletin {
    is_blank_spec(byte) or any span in result { span.start <= at < span.end }
  }

  var spans = List<Span>(), start: Size = 0
  for at, byte in bulletin {
    // The group that's being gathered runs from `start`, and has no break in it so far.
    invariant start <= at and (start == 0 or is_break(bulletin[start - 1]))
    invariant every inside in start..at { not is_break(bulletin[inside]) }

    if is_blank(byte) or byte == '=' {
      if start < at { spans.push(Span { start, end: at }) }
      if byte == '=' { spans.push(Span { start: at, end: at + 1 }) }
      start = at + 1
    }
  }

  if start < bulletin.size { spans.push(Span { start, end: bulletin.size }) }
  spans
}

// A group is an =, or all that lies between two spaces or = signs.
spec fn is_group(bulletin: [u8], span: Span) -> Bool {
  if span.end > bulletin.size { return false }
  if bulletin[span.start] == '=' { return span.end == span.start + 1 }
  every at in span.start..span.end { not is_break(bulletin[at]) }
    and (span.start == 0 or is_break(bulletin[span.start - 1]))
    and (span.end == bulletin.size or is_break(bulletin[span.end]))
}

spec fn is_blank_spec(byte: u8) -> Bool { byte is 0..=32 | 127 }
spec fn is_break(byte: u8) -> Bool { is_blank_spec(byte) or byte == '=' }

spec fn are_in_order(spans: [Span]) -> Bool {
  every later, span in spans {
    every earlier in 0..later { spans[earlier].end <= span.start }
  }
}

// Says of each group whether the list gives its exact position.
pub spec fn listed_in(unread: [Unread], spans: [Span]) -> [Bool] {
  spans.map(span => any group in unread { is_at(group, span) })
}

pub spec fn is_at(group: Unread, span: Span) -> Bool {
  group.offset == span.start and group.offset + group.size == span.end
}

pub spec fn has_no_overlap(unread: [Unread]) -> Bool {
  every at in 1..unread.size {
    unread[at - 1].offset + unread[at - 1].size <= unread[at].offset
  }
}

// The text of each of these groups, in capitals.
pub spec fn words_of(bulletin: [u8], spans: [Span]) -> [[u8]] {
  claim every word in result { word.size <= bulletin.size }

  upper = bulletin.map(byte => byte.upper_ascii())
  spans.map(span => if span.end <= upper.size { upper[span.start..span.end] } else { [] })
}

// Every group starts out as unknown, so one that a reader overlooks is reported and not lost.
pub type Verdicts { reasons: List<Reason?> }

pub fn Verdicts.new(count: Size) -> Verdicts { Verdicts { reasons: List.filled(count, :unknown) } }

pub fn Verdicts.size(self) -> Size { @reasons.size }

pub fn Verdicts.is_unknown(self, at: Size) -> Bool {
  require at < @size()

  @reasons[at] is some(:unknown)
}

// Says of each group whether it's to be reported.
pub spec fn Verdicts.reported(self) -> [Bool] { @reasons.map(reason => reason is not none) }

// Says of each group whether it's to be reported as unknown.
pub spec fn Verdicts.unknown(self) -> [Bool] { @reasons.map(reason => reason is some(:unknown)) }

pub spec fn Verdicts.differ_only_in(self, other: Verdicts, start: Int, end: Int) -> Bool {
  @reasons.size == other.reasons.size and every at in 0..@reasons.size {
    start <= at < end
      or (@reported()[at] == other.reported()[at] and @unknown()[at] == other.unknown()[at])
  }
}

// Records that the groups from `start` up to `end` were understood.
pub fn Verdicts.accept(edit self, start: Int, end: Int) {
  require 0 <= start, end <= @size()
  claim @size() == (old self).size()
  claim every at in 0..@size() {
    @reported()[at] == ((old self).reported()[at] and not start <= at < end)
      and @unknown()[at] == ((old self).unknown()[at] and not start <= at < end)
  }

  for index in start..end { @reasons[index] = none }
}

// Records why the groups from `start` up to `end` weren't.
pub fn Verdicts.reject(edit self, start: Int, end: Int, reason: Reason) {
  require 0 <= start, end <= @size()
  claim @size() == (old self).size()
  claim every at in 0..@size() {
    @reported()[at] == ((old self).reported()[at] or start <= at < end)
      and @unknown()[at]
        == if start <= at < end { reason is :unknown } else { (old self).unknown()[at] }
  }

  for index in start..end { @reasons[index] = reason }
}

pub fn Verdicts.unread(self, spans: [Span]) -> List<Unread> {
  require spans.size == @size()
  claim every group in result {
    any span in spans { is_at(group, span) }
  }

  // The list has just the groups that weren't accepted, once each and in order.
  claim if are_in_order(spans) {
    listed_in(result, spans) == @reported() and has_no_overlap(result)
  }

  var unread = List<Unread>()
  for index, span in spans {
    reason = @reasons[index] else continue
    unread.push(Unread { offset: span.start, size: span.end - span.start, reason })
  }

  unread
}
