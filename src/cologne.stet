// The school goes by the clock in Cologne, wherever the server is.
import time
import tzdata

pub fn day_and_time(moment: Moment) -> (time.Date, time.TimeOfDay) {
  zone = tzdata.load("Europe/Berlin") else panic("the zone is built in")
  local = zone.to_local(moment)
  (local.date, local.time)
}

pub fn day(moment: Moment) -> time.Date { day_and_time(moment).0 }
