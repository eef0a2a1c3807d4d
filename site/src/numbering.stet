// Voyages and rounds are numbered alike, and a number settles the weather.
pub const last_number = 999_999

pub type PuzzleNumber = Int where 1 <= it <= last_number

pub fn number_after(number: PuzzleNumber) -> PuzzleNumber { number % last_number + 1 }

// The number that a link gives, unless it's no good.
pub fn number_in(text: Str) -> PuzzleNumber? { PuzzleNumber.of(try text.to_int()) }
