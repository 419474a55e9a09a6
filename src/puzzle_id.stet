// Says which puzzle a page belongs to. Pages for pupils are given this, so it holds only the two
// numbers that the puzzle was made from, and no text that could carry the answer.

pub type Seed = Int where it >= 0, "can't be negative"

// How many lamps the answer has.
pub type LampCount = Int where 3 <= it <= 5, "has to be 3, 4 or 5"

pub data PuzzleId { seed: Seed, lamp_count: LampCount }

pub fn PuzzleId.caption(self) -> Text { "Shop {@seed}, {@lamp_count} lamps" }

expect PuzzleId { seed: 7, lamp_count: 3 }.caption() == "Shop 7, 3 lamps"
