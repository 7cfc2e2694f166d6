// The night runs from 22:00 to 06:00. A time is a number of minutes since it began.

pub const length = 480

// Runs start, turn and end on multiples of this many minutes.
pub const step = 5

pub const steps = length / step

const first_hour = 22

pub type Minute = Int where 0 <= it <= length

// A time or a duration that's a whole number of steps.
pub type Stepped = Int where 0 <= it <= length and it % step == 0

pub fn clock(minute: Int) -> Text {
  hour = (first_hour + minute / 60) % 24
  "{hour.zero_pad(2)}:{(minute % 60).zero_pad(2)}"
}

pub fn span(from: Int, to: Int) -> Text { "{clock(from)}–{clock(to)}" }

expect clock(0) == "22:00"
expect clock(119) == "23:59"
expect clock(120) == "00:00"
expect clock(length) == "06:00"
