// What the player reads while they study the bay.
import icons { Icon }
import ./clues { Clue, Leg, Route }
import ./game
import ./words { caption_of }

// The children are the rows of the list of clues.
pub view Briefing(children: view()) {
  if game.shows_sum {
    <Recipe route={game.crossing.clues.route}/>
  } else {
    <button class="show-sum" on.click={game.show_sum()}>"Show the sum"</button>
  }
  <ul class="clues" aria-label="Clues">children()</ul>
  <p class="muted">"The longer a clue, the faster. Press a name to pick one out."</p>
}

// The sum that gives the wind, such as "Track + Flag = Wind". It takes the focus from the button
// that showed it.
pub view Recipe(route: Route) {
  <p
    class="recipe"
    tabindex={if game.situation.hides_sum { -1 }}
    autofocus={game.situation.hides_sum}
    data-room-for={if game.crossing.has_fog { longest_sum() }}
  >
    <span><Terms legs={route.legs()}/>" = "<b>"Wind"</b></span>
  </p>
}

fn longest_sum() -> Text {
  sums = Route.all.map(route => route.legs().map(leg => words.name_of(leg)).join(" + "))
  "{sums.max_by(sum => sum.size) else panic("there are routes")} = Wind"
}

pub view Terms(legs: [Leg]) {
  for i, leg in legs key i {
    if i > 0 { " + " }
    <b style.color={caption_of(leg.clue).color}>{words.name_of(leg)}</b>
  }
}

table icon_of(clue: Clue) -> icons.Drawing {
  :smoke   => icons.cloudy
  :flag    => icons.flag_triangle_right
  :ripples => icons.radio
  :track   => icons.chevrons_right
  :foam    => icons.life_buoy
  :spray   => icons.bubbles
}

// A lost clue's button is really disabled, and so drops the focus, unless it `stays_focusable`.
pub view ClueButton(clue: Clue, stays_focusable: Bool = false) {
  caption = caption_of(clue)
  is_in_sight = game.crossing.clues.has(clue)
  excuse = if game.crossing.has_fog { "Lost in the fog" } else { caption.excuse }

  <button
    class="plain"
    disabled={not is_in_sight and not stays_focusable}
    aria-disabled={not is_in_sight}
    aria-pressed={game.spotlight == clue}
    on.click={game.toggle_spotlight(clue)}
  >
    <span class="clue-name" style.color={caption.color}>
      <Icon name={icon_of(clue)}/><b>{caption.name}</b>
    </span>
    <small data-room-for={if game.crossing.has_fog { caption.meaning }}>
      <span>
        if is_in_sight { {caption.meaning} } else { {excuse} }
      </span>
    </small>
  </button>
}
