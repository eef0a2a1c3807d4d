// The parts of the page that only the Practice Pond has.
import icons { Icon }
import ./address
import ./briefing { Terms }
import ./chain { Chain }
import ./clues { Clue, Clues, Leg }
import ./ducks { Duck }
import ./game
import ./practice { Round, Tally }
import ./words { caption_of }

pub view PondScore(tally: Tally) {
  <p class="score">
    <Duck is_won={tally.possible > 0}/>
    if tally.possible == 0 {
      <small>"No tally yet"</small>
    } else {
      <span class="tally">"{tally.won} of {tally.possible} " <small>"by eye"</small></span>
    }
  </p>
}

pub view PondHeading(round: Round) {
  <div class="pond-heading">
    <hgroup tabindex="-1" autofocus>
      <p class="progress">"Practice Pond"</p>
      <h2 aria-live="polite" aria-atomic="true">"Round {round.number}"</h2>
    </hgroup>
    <button class="small" on.click={address.leave_pond()}>
      <Icon name={icons.arrow_left}/>"Back to the voyage"
    </button>
  </div>
}

pub view FogNews(last_taken: Clue?) {
  <p class="fog-news" role="status">
    if last_taken is some(clue) { "The fog has taken the {clue.name}" }
  </p>
}

// These and "Take back" are never really disabled, since they would then drop the keyboard's focus.
pub view LayButtons(clue: Clue, can_lay: Bool) {
  <button
    class="small"
    aria-label="Lay the {clue.name}"
    aria-disabled={not can_lay}
    on.click={game.change_practice(practice => practice.lay(Leg { clue }))}
  >
    "Lay"
  </button>
  <button
    class="small"
    aria-label="Lay the {clue.name} reversed"
    aria-disabled={not can_lay}
    on.click={game.change_practice(practice => practice.lay(Leg { clue, is_reversed: true }))}
  >
    "Reversed"
  </button>
}

pub view ChainReadout(chain: Chain) {
  <div class="chain">
    <p role="status">
      if chain.legs.is_empty() {
        "Lay up to three clues head to tail, to see what they make."
      } else {
        <Terms legs={chain.legs}/>
        " makes "
        <b>{words.what_it_makes(chain)}</b>
        "."
      }
    </p>
    <button
      class="small"
      aria-disabled={chain.legs.is_empty()}
      on.click={game.change_practice(practice => practice.take_back())}
    >
      <Icon name={icons.undo_2}/>"Take back"
    </button>
  </div>
}
