// How long a speech may be.
import ./laughter { SecondsPerPoint }

// In seconds.
pub type Slot = Int where 1 <= it <= 1_800

pub type Minutes = Int where 0 <= it <= 30, "Enter from 0 to 30 minutes."
pub type OddSeconds = Int where 0 <= it <= 59, "Enter from 0 to 59 seconds."

// A slot and its time for laughter, as they're typed.
pub data Length { minutes: Minutes, seconds: OddSeconds, seconds_per_point: SecondsPerPoint = 0 }

pub fn Length.new(slot: Slot, seconds_per_point: SecondsPerPoint = 0) -> Length {
  Length { minutes: slot / 60, seconds: slot % 60, seconds_per_point }
}

pub fn Length.in_seconds(self) -> Int { 60 * @minutes + @seconds }
