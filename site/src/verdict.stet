// What the player reads once they've called the wind.
import ./ducks { Ducks }
import ./game
import ./voyage { Outcome }

table headline(error: Int) -> Str {
  0     => "Dead on!"
  1     => "Within a whisker"
  2     => "Near enough to steer by"
  3..=5 => "Blown off course"
  else  => "All at sea"
}

fn miss(outcome: Outcome) -> Text {
  match outcome.error() {
    0 => "just as you called it."
    8 => "and you called {outcome.guess.title}, the very opposite."
    else => {
      points = outcome.error().with_noun("point", "points")
      side = if outcome.is_clockwise() { "clockwise" } else { "anticlockwise" }
      "and you called {outcome.guess.title}, {points} {side} of it."
    }
  }
}

pub view Verdict(outcome: Outcome) {
  knots = game.crossing.conditions.wind.knots().to_fixed(0)

  <div class="verdict" id="verdict">
    <div class="award"><h3>{headline(outcome.error())}</h3><Ducks count={outcome.ducks()}/></div>
    <p class="story">
      "The wind blew toward " <b>{outcome.answer.title}</b> " at {knots} knots, {miss(outcome)}"
    </p>
  </div>
}
