// How figures are written.
import locale
import ../../share/laughter { Laughter }
import ../../src/tryouts { Evening }

pub fn clock(seconds: Int) -> Text { "{seconds / 60}:{(seconds % 60).zero_pad(2)}" }

expect clock(5) == "0:05" and clock(60) == "1:00" and clock(754) == "12:34"

pub fn date_and_time(evening: Evening) -> Text {
  "{locale.date(evening.day, :full)}, {evening.starts.hour}:{evening.starts.minute.zero_pad(2)}"
}

pub fn points(halves: Int) -> Text {
  if halves % 2 == 0 { "{halves / 2}" } else { "{halves / 2}.5" }
}

expect points(0) == "0" and points(7) == "3.5" and points(24) == "12"

// The band plays a Tusch after a good line, and a Rakete is the most that a Cologne room can give.
pub table reaction(laughter: Laughter) -> Str {
  0    => "Silence"
  1    => "Smiles"
  2    => "Chuckles"
  3    => "Laughs"
  4    => "Tusch"
  else => "Rakete"
}
