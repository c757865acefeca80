// Retells a bulletin in plain language.

import time
import ./bulletin { Bulletin }
import ./calendar { Period, UnixTime }
import ./groups { Unread }
import ./header { Header }
import ./sections { Section }
import ./temperature { Temperature }
import ./wording { describe }

// Returns a line for the header, one for each section and each temperature, and warnings of what
// went unread.
pub fn summarize(bulletin: Bulletin) -> Text {
  var summary = "{title(bulletin.header)}.\n"
  for section in bulletin.sections {
    summary.add("{lead_in(section)}: {describe(section.elements)}.\n")
  }

  for temperature in bulletin.temperatures { summary.add("{describe_temperature(temperature)}.\n") }

  missed = bulletin.unread.count(is_in_forecast)
  if missed > 0 {
    summary.add("This leaves out {missed.with_noun("group", "groups")} that couldn't be read.\n")
  }

  if bulletin.is_cut_short {
    summary.add("More of this forecast may follow its end mark, and is left out.\n")
  }

  summary
}

fn title(header: Header) -> Text {
  name = match (header.is_amended, header.is_corrected) {
    (true, true) => "Amended and corrected forecast"
    (true, false) => "Amended forecast"
    (false, true) => "Corrected forecast"
    (false, false) => "Forecast"
  }

  "{name} for {header.station}, {describe_period(header.valid)} (UTC)"
}

fn lead_in(section: Section) -> Text {
  period = describe_period(section.period)
  odds: Text = if section.percent is some(percent) { "A {percent}% chance" } else { "Possibly" }
  match section.kind {
    :initial | :from => "From {describe_time(section.period.start)}"
    :becoming => "Changing {period} to"
    :temporary if section.percent is none => "At times {period}"
    :temporary => "{odds} at times {period}"
    :chance => "{odds} {period}"
  }
}

fn describe_temperature(temperature: Temperature) -> Text {
  name = if temperature.extreme is :high { "High" } else { "Low" }
  "{name} of {temperature.celsius} C at {describe_time(temperature.at)}"
}

fn describe_period(period: Period) -> Text {
  is_one_day = date_of(period.start) == date_of(period.end)
  start = if is_one_day { clock(period.start) } else { describe_time(period.start) }
  "between {start} and {describe_time(period.end)}"
}

fn describe_time(at: UnixTime) -> Text {
  date = date_of(at)
  "{clock(at)} on {date.day} {time.month_names[date.month - 1]}"
}

fn date_of(at: UnixTime) -> time.Date { time.date(Moment.from_seconds(at)) }

fn clock(at: UnixTime) -> Text {
  time_of_day = time.time_of_day(Moment.from_seconds(at))
  "{time_of_day.hour.zero_pad(2)}:{time_of_day.minute.zero_pad(2)}"
}

// Headings, remarks and other airports aren't missed from a summary.
fn is_in_forecast(group: Unread) -> Bool {
  match group.reason {
    :unknown | :conflicting | :bad_section => true
    :heading | :remark | :after_end => false
  }
}
