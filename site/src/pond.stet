// The parts of the page that only the Practice Pond has.
import icons { Icon }
import ./game
import ./practice { Round }

pub view PondHeading(round: Round) {
  <div class="pond-heading">
    <hgroup tabindex="-1" autofocus>
      <p class="progress">"Practice Pond"</p>
      <h2 aria-live="polite" aria-atomic="true">"Round {round.number}"</h2>
    </hgroup>
    <button class="small" on.click={game.leave_pond()}>
      <Icon name={icons.arrow_left}/>"Back to the voyage"
    </button>
  </div>
}
