import ./clues { Clues, corners_of }
import ./crossing { Crossing }
import ./helpers { every_chain }
import ./words { what_it_makes }

// A minus sign reverses a clue.
fn chain_of(names: Str) -> Chain {
  var laid = Chain()
  for name in names.words() {
    clue = Clue.from_name(name.strip_prefix("-") else name) else panic("there's no such clue")
    laid.lay(Leg { clue, is_reversed: name.starts_with("-") })
  }

  laid
}

fn made_by(names: Str) -> Text { what_it_makes(chain_of(names)) }

test made_by {
  "foam -spray"       => "the track"
  "foam -spray flag"  => "the wind"
  "flag foam -spray"  => "the wind"
  "foam spray flag"   => "no clue"
  "flag -ripples"     => "the spray"
  "track -smoke"      => "the flag, reversed"
  "track spray -foam" => "no clue"
  "smoke"             => "the wind"
  "-track -flag"      => "the smoke, reversed"
  "-foam"             => "the foam, reversed"
}

expect chain_of("track spray -foam flag") == chain_of("track spray -foam")
expect chain_of("track -track track") == chain_of("track")

test "of the 1,092 chains, just 17 make the wind" {
  chains = every_chain()
  expect chains.size == 1092 and chains.count(laid => what_it_makes(laid) == "the wind") == 17
}

// This knows nothing of the telling day, and goes by the weather that rounds really have.
test "a chain makes a clue just when it ends where that clue does in each of twenty rounds" {
  days = List.filled_by(20, i => Crossing.at_pond(i + 1, Clues.all()).conditions)
  chains = every_chain()
  for laid in chains {
    for leg in chains.filter(other => other.legs.size == 1).map(single => single.legs[0]) {
      expect (laid.makes() == leg)
        == days.all(day => corners_of(laid.legs, day).last() == leg.arrow(day))
    }
  }
}
