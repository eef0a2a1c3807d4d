// The buttons that move the voyage along.
import browser
import icons { Icon }
import widgets/toasts
import ./address
import ./animation
import ./drawing
import ./game

pub view GuessControls() {
  <p class="readout" role="status">
    if drawing.sketch.point() is some(point) {
      "Your arrow points " <b>{point.title}</b>
    } else {
      "Draw the way that the wind is blowing"
    }
  </p>
  <div class="buttons">
    <button
      class="icon"
      aria-label="Turn anticlockwise"
      data-tip="Turn anticlockwise"
      data-tip-keys="←"
      on.click={drawing.turn_arrow(-1)}
    >
      <Icon name={icons.rotate_ccw}/>
    </button>
    <button
      class="icon"
      aria-label="Turn clockwise"
      data-tip="Turn clockwise"
      data-tip-keys="→"
      on.click={drawing.turn_arrow(1)}
    >
      <Icon name={icons.rotate_cw}/>
    </button>
    <button
      id="call"
      class="primary"
      disabled={drawing.sketch.point() is none}
      on.click={game.call_wind()}
    >
      "Call the wind"
    </button>
  </div>
}

pub view ExplanationControls() {
  <div class="buttons">
    <button class="replay" on.click={animation.replay()}>
      <Icon name={icons.repeat}/>"Replay"
    </button>
    <button class="primary" autofocus aria-describedby="verdict" on.click={game.sail_on()}>
      {game.situation.way_on}
      <Icon name={icons.arrow_right}/>
    </button>
  </div>
}

// The score, with a link that gives a friend the same seven winds.
fn challenge() -> Text {
  (page, _) = window.location.href.cut('#').0.cut('?')
  ducks = game.ducks_won.with_noun("duck", "ducks")
  "I read the wind from a bathtub, and won {ducks}. Can you do better? {page}?voyage={game.voyage.seed}"
}

action copy_challenge() {
  skip if running

  text = challenge()
  if await Clipboard.write(text) {
    toasts.show("Copied a link to these same winds.", kind: :success)
  } else {
    toasts.show("This browser wouldn’t copy, so here it is: {text}", kind: :error, duration: 0s)
  }
}

pub view HomeControls() {
  <div class="buttons">
    <button on.click={copy_challenge()}><Icon name={icons.link}/>"Dare a friend"</button>
    <button class="primary" on.click={address.start_voyage()}>"New voyage"</button>
  </div>
}
