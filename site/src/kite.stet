// Where the kite flies. It feels the same air as the flag, and tows the tub by the bow, so it
// swoops about the line that's midway between the two.
import ./arrow { Arrow }
import ./clues { Conditions, Velocity }

// How far the kite has swooped clockwise, in thousandths of the way that it's out along that line.
pub const widest_sway = 250
pub type Sway = Int where -widest_sway <= it <= widest_sway

// Any farther round, and the kite wouldn't look as if it were towing.
const most_degrees_off_bow = 59.0

// A call has to be 33.75° off to lose two ducks, and rounding can turn the wind by nearly a degree.
const fewest_degrees_off_wind = 35.0

// The way that the string lies. Its length means nothing.
pub fn string_of(conditions: Conditions, sway: Sway) -> Arrow {
  swayed(middle_of(conditions), sway)
}

// This is as long as a velocity can be, so that rounding hardly turns it.
fn middle_of(conditions: Conditions) -> Velocity {
  bow = conditions.bow()
  Arrow.toward(F64(bow.degrees()) + bow.degrees_to(conditions.reading(:flag)) / 2.0, 100.0)
}

fn swayed(middle: Velocity, sway: Sway) -> Arrow {
  Arrow {
    east: 1000 * middle.east + sway * middle.north,
    north: 1000 * middle.north - sway * middle.east,
  }
}

// Whether the string is less than a right angle from both the flag and the bow.
pub fn is_towing(conditions: Conditions, sway: Sway) -> Bool {
  string = string_of(conditions, sway)
  string.along(conditions.reading(:flag)) > 0 and string.along(conditions.bow()) > 0
}

// Whether the kite can tow the tub all through its swoop, without giving away the wind.
pub fn can_fly(conditions: Conditions) -> Bool {
  claim if result {
    every sway: Sway { is_towing(conditions, sway) }
  }

  proof ends_bound_the_swoop(middle_of(conditions), conditions.reading(:flag))
  proof ends_bound_the_swoop(middle_of(conditions), conditions.bow())
  [-widest_sway, widest_sway].all(sway => {
    string = string_of(conditions, sway)
    is_towing(conditions, sway)
      and string.degrees_to(conditions.bow()).abs() < most_degrees_off_bow
      and string.degrees_to(conditions.wind).abs() > fewest_degrees_off_wind
  })
}

// If both ends of the swoop are less than a right angle from an arrow, then so is all of it.
proof fn ends_bound_the_swoop(middle: Velocity, other: Arrow) {
  claim if swayed(middle, -widest_sway).along(other) > 0
      and swayed(middle, widest_sway).along(other) > 0 {
    every sway: Sway { swayed(middle, sway).along(other) > 0 }
  }
}
