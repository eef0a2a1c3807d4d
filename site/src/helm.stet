// The buttons that move the voyage along.
import icons { Icon }
import ./game
import ./voyage { crossing_count }

pub view GuessControls() {
  <p class="readout" role="status">
    if game.sketch.point() is some(point) {
      "Your arrow points " <b>{point.title}</b>
    } else {
      "Draw the way that the wind is blowing"
    }
  </p>
  <div class="buttons">
    <button class="icon" aria-label="Turn anticlockwise" on.click={game.turn_arrow(-1)}>
      <Icon name={icons.rotate_ccw}/>
    </button>
    <button class="icon" aria-label="Turn clockwise" on.click={game.turn_arrow(1)}>
      <Icon name={icons.rotate_cw}/>
    </button>
    <button
      id="call"
      class="primary"
      disabled={game.sketch.point() is none}
      on.click={game.call_wind()}
    >
      "Call the wind"
    </button>
  </div>
}

pub view ExplanationControls() {
  <div class="buttons">
    <button class="replay" on.click={game.replay()}><Icon name={icons.repeat}/>"Replay"</button>
    <button class="primary" autofocus aria-describedby="verdict" on.click={game.sail_on()}>
      if game.voyage.calls.size < crossing_count { "Sail on" } else { "Go ashore" }
      <Icon name={icons.arrow_right}/>
    </button>
  </div>
}

pub view HomeControls() {
  <div class="buttons">
    <button class="primary" autofocus aria-describedby="rank" on.click={game.start_voyage()}>
      "New voyage"
    </button>
  </div>
}
