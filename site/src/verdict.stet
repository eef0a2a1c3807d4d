// What the player reads once they've called the wind.
import ./crossing { Crossing }
import ./ducks { Ducks }
import ./game
import ./voyage { Outcome }
import ./words { caption_of, speed_and_way }

table headline(error: Int) -> Str {
  0     => "Dead on!"
  1     => "Within a whisker"
  2     => "Near enough to steer by"
  3..=5 => "Blown off course"
  else  => "All at sea"
}

fn miss(outcome: Outcome) -> Text {
  if outcome.error() == 8 { return "the very opposite" }
  side = if outcome.is_clockwise() { "clockwise" } else { "anticlockwise" }
  "{outcome.error().with_noun("point", "points")} {side} of it"
}

pub view Verdict(outcome: Outcome) {
  <div class="verdict" id="verdict">
    <div class="award"><h3>{headline(outcome.error())}</h3><Ducks count={outcome.ducks()}/></div>
    if game.situation.is_out_of_tally {
      <p class="muted">"You laid a clue, so this round isn’t in the tally."</p>
    }
    <p class="story">
      "The wind blew toward " <b>{outcome.answer.title}</b>
      if outcome.error() == 0 {
        ", just as you called it."
      } else {
        ", and you called " <b style.color={words.guess_color}>{outcome.guess.title}</b>
        ", {miss(outcome)}."
      }
    </p>
  </div>
  <Working crossing={game.crossing}/>
}

// The triangle, written out as a sum.
view Working(crossing: Crossing) {
  <ol class="working" aria-label="How the clues add up">
    for i, leg in crossing.clues.route.legs() key i {
      <li>
        <b style.color={caption_of(leg.clue).color}>{words.name_of(leg)}</b>
        " "
        <span>{speed_and_way(leg.arrow(crossing.conditions))}</span>
      </li>
    }
    <li><b>"Wind"</b> " " <span>{speed_and_way(crossing.conditions.wind)}</span></li>
  </ol>
  <p class="muted">{words.moral_of(crossing.clues.route)}</p>
}
