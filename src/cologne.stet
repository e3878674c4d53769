// The school goes by the clock in Cologne, wherever the server is.
import time
import tzdata
import zone

pub fn day(at: Moment) -> time.Date { berlin().to_local(at).date }

// When the clocks go back, this is the first of the two moments that they show that time. If they
// skip it, it's the moment that they would have shown it.
pub fn moment(day: time.Date, time_of_day: time.TimeOfDay) -> Moment {
  match berlin().to_moment(zone.LocalTime { date: day, time: time_of_day }) {
    :unique(found) | :ambiguous(found, _) | :skipped(_, found) => found
  }
}

fn berlin() -> zone.Zone {
  tzdata.load("Europe/Berlin") else panic("the zone is built in")
}
