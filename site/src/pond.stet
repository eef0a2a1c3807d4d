// The parts of the page that only the Practice Pond has.
import icons { Icon }
import ./clues { Clue, Clues }
import ./game
import ./practice { Round }
import ./words { caption_of }

pub view PondHeading(round: Round) {
  <div class="pond-heading">
    <hgroup tabindex="-1" autofocus>
      <p class="progress">"Practice Pond"</p>
      <h2 aria-live="polite" aria-atomic="true">"Round {round.number}"</h2>
    </hgroup>
    <button class="small" on.click={game.leave_pond()}>
      <Icon name={icons.arrow_left}/>"Back to the voyage"
    </button>
  </div>
}

pub view Switches(clues: Clues) {
  <div>
    <div class="switches" role="group" aria-label="Clues to practice with">
      for clue in Clue.all {
        <label style.color={caption_of(clue).color}>
          <input
            type="checkbox"
            role="switch"
            checked={clues.has(clue)}
            on.change={game.switch_clue(clue)}
          />
          {caption_of(clue).name}
        </label>
      }
    </div>
    <p class="needed" role="status">
      if game.needed_clue is some(clue) {
        "That clue is needed: without the {clue.name}, the rest wouldn’t give the wind."
      }
    </p>
  </div>
}
