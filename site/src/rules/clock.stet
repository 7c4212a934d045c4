// The hour runs from eleven to noon, in turns of two minutes.

pub const minutes_per_turn = 2

// The turn at which the bell rings. Nothing can be done in it.
pub const noon = 30

pub type Turn = Int where 0 <= it <= noon

pub fn time_of(turn: Turn) -> Text {
  if turn == noon { "12:00" } else { "11:{(turn * minutes_per_turn).zero_pad(2)}" }
}

expect time_of(0) == "11:00"
expect time_of(4) == "11:08"
expect time_of(29) == "11:58"
expect time_of(30) == "12:00"

test "every turn reads as two minutes after the one before" {
  for turn in 0..=noon {
    time = time_of(turn)
    expect time.size == 5 and time[2] == ':'
    expect (time[..2].to_int(), time[3..].to_int()) == (some(11 + turn / 30), some(turn * 2 % 60))
  }
}
