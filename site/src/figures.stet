// How figures are written.
import locale
import ../../src/tryouts { Evening }

pub fn clock(seconds: Int) -> Text { "{seconds / 60}:{(seconds % 60).zero_pad(2)}" }

expect clock(5) == "0:05" and clock(60) == "1:00" and clock(754) == "12:34"

pub fn date_and_time(evening: Evening) -> Text {
  "{locale.date(evening.day, :full)}, {evening.starts.hour}:{evening.starts.minute.zero_pad(2)}"
}
