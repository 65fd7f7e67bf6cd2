// Times as the clock at the rink shows them, wherever the reader or the server is.
import time
import zone { LocalTime, Zone }

// The clocks change twice in a curling season, so games are saved as instants and not as readings.
const scotland: Zone = zone.parse_posix("GMT0BST,M3.5.0/1,M10.5.0") else panic("it's a valid rule")

pub fn local(moment: Moment) -> LocalTime { scotland.to_local(moment) }

// Returns none in the hour that's skipped in spring. In the one that's repeated, it's the first.
pub fn moment(date: time.Date, clock: time.TimeOfDay) -> Moment? {
  match scotland.to_moment(LocalTime { date, time: clock }) {
    :unique(found) | :ambiguous(found, _) => found.round_down(1m)
    :skipped(_, _) => none
  }
}

pub spec fn shows(moment: Moment, reading: time.TimeOfDay) -> Bool {
  local(moment).time.hour == reading.hour and local(moment).time.minute == reading.minute
}

// The first time that the clock shows this minute, counting on from `from`.
pub fn next_at(shown: time.TimeOfDay, from: Moment) -> Moment {
  claim from <= result and shows(result, shown)

  var found = from
  while (local(found).time.hour, local(found).time.minute) != (shown.hour, shown.minute) {
    found += 1m
  }

  found
}

pub fn clock(moment: Moment) -> Text { scotland.format("%H:%M", moment) }
pub fn day(moment: Moment) -> Text { scotland.format("%A %-d %B %Y", moment) }
pub fn short_day(moment: Moment) -> Text { scotland.format("%a %-d %b", moment) }
pub fn day_and_clock(moment: Moment) -> Text { "{short_day(moment)}, {clock(moment)}" }

pub fn span(length: Duration) -> Text {
  minutes = length / 1m
  if minutes < 60 { return "{minutes} min" }
  if minutes % 60 == 0 { "{minutes / 60} h" } else { "{minutes / 60} h {minutes % 60} min" }
}
