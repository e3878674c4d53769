// The school's days begin and end by the clock in Cologne, wherever the server is.
import time
import tzdata

pub fn today(now: Moment) -> time.Date {
  zone = tzdata.load("Europe/Berlin") else panic("the zone is built in")
  zone.to_local(now).date
}
