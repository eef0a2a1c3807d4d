// The parts of the page that only the Practice Pond has.
import icons { Icon }
import ./address
import ./briefing { ClueButton, Terms }
import ./chain { Chain }
import ./clues { Clue, Leg }
import ./ducks { Duck }
import ./game
import ./practice { Practice, Round, Tally }
import ./words

pub view PondScore(tally: Tally) {
  <p class="score">
    <Duck is_won={tally.possible > 0}/>
    if tally.possible == 0 {
      <small>"No tally yet"</small>
    } else {
      <span class="tally">"{tally.won} of {tally.possible} " <small>"by eye"</small></span>
    }
  </p>
}

pub view PondHeading(round: Round) {
  <div class="pond-heading">
    <hgroup tabindex="-1" autofocus>
      <p class="progress">"Practice Pond"</p>
      <h2 aria-live="polite" aria-atomic="true">"Round {round.number}"</h2>
    </hgroup>
    <button class="small" on.click={address.leave_pond()}>
      <Icon name={icons.arrow_left}/>"Back to the voyage"
    </button>
  </div>
}

// A clue that the fog takes is struck out where it is, so no button moves under the pointer, or
// loses the keyboard's focus.
pub view PondClues(practice: Practice) {
  for clue in practice.round.switched_on.list() {
    <li class="layable">
      <ClueButton clue={clue} stays_focusable={true}/>
      <LayButtons clue={clue} can_lay={practice.can_lay(clue)}/>
    </li>
  }
}

// These and "Take back" are never really disabled, since they would then drop the keyboard's focus.
view LayButtons(clue: Clue, can_lay: Bool) {
  <button
    class="small"
    aria-label="Lay the {clue.name}"
    aria-disabled={not can_lay}
    on.click={game.change_practice(it => it.lay(Leg { clue }))}
  >
    "Lay"
  </button>
  <button
    class="small"
    aria-label="Lay the {clue.name} reversed"
    aria-disabled={not can_lay}
    on.click={game.change_practice(it => it.lay(Leg { clue, is_reversed: true }))}
  >
    "Reversed"
  </button>
}

pub view PondNews(practice: Practice) {
  if practice.round.has_fog {
    <p class="fog-news" role="status">
      if practice.last_taken is some(clue) { "The fog has taken the {clue.name}" }
    </p>
  }
  <ChainReadout chain={practice.chain}/>
}

view ChainReadout(chain: Chain) {
  <div class="chain">
    <p role="status">
      if chain.legs.is_empty() {
        "Lay up to three clues head to tail, to see what they make."
      } else {
        <Terms legs={chain.legs}/>
        " makes "
        <b>{words.what_it_makes(chain)}</b>
        "."
      }
    </p>
    <button
      class="small"
      aria-disabled={chain.legs.is_empty()}
      on.click={game.change_practice(it => it.take_back())}
    >
      <Icon name={icons.undo_2}/>"Take back"
    </button>
  </div>
}
