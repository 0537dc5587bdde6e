// Puts a shift's seconds in the player's terms.

pub const opening_hour = 8

// Rounds to the nearest minute.
pub fn to_minutes(seconds: Int) -> Int { (seconds + 30) / 60 }

// Returns the time of day that many seconds into a shift, such as "09:05".
pub fn clock(second: Int) -> Text {
  minute = opening_hour * 60 + second / 60
  "{(minute / 60).zero_pad(2)}:{(minute % 60).zero_pad(2)}"
}

expect clock(0) == "08:00" and clock(3959) == "09:05"
