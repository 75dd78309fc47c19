// How the page says things.
import ./pours { Pour }

// The hour runs from 10:00 to 11:00.
pub fn clock(minute: Int) -> Text { "{10 + minute / 60}:{(minute % 60).zero_pad(2)}" }

expect [0, 7, 59, 60].map(clock) == ["10:00", "10:07", "10:59", "11:00"]

pub fn cup_name(pour: Pour) -> Text {
  "{pour.cup.name} in {pour.vent.label} at {clock(pour.minute)}"
}

pub fn delay(minutes: Int) -> Text {
  if minutes < 0 { "{-minutes} early" } else { "{minutes} late" }
}

expect [-2, 3].map(delay) == ["2 early", "3 late"]
