// What the page shows of a crossing or a round, in a form that's the same for both.
import ./chain { Chain }
import ./crossing { Crossing }
import ./practice { Practice }
import ./voyage { Outcome, Phase, Voyage, crossing_count }

// `way_on` is the name of the button that follows an explanation.
pub data Situation {
  crossing: Crossing,
  phase: Phase,
  outcome: Outcome?,
  way_on: Text,
  hides_sum: Bool,
  has_prompt: Bool,
  chain: Chain = Chain(),
  is_out_of_tally: Bool = false,
}

// The Deeps keeps its sum back until it's asked for, since that crossing is a riddle.
pub fn Situation.at_sea(voyage: Voyage) -> Situation {
  Situation {
    crossing: voyage.crossing(),
    phase: voyage.phase(),
    outcome: voyage.outcome(),
    way_on: if voyage.calls.size < crossing_count { "Sail on" } else { "Go ashore" },
    hides_sum: voyage.passage() == :deeps,
    has_prompt: voyage.calls.is_empty(),
  }
}

// The pond has no prompt, since the weather leaves room for one only where there's smoke.
pub fn Situation.at_pond(practice: Practice) -> Situation {
  Situation {
    crossing: practice.crossing(),
    phase: practice.phase(),
    outcome: practice.outcome(),
    way_on: "Next round",
    hides_sum: true,
    has_prompt: false,
    chain: practice.chain,
    is_out_of_tally: not practice.is_by_eye,
  }
}
