// Puts the game's facts into the words that the player reads.
import ./ball { Spot }
import ./pitch

pub fn place(spot: Spot) -> Text { "{pitch.name(spot.key)} on beat {spot.beat + 1}" }
