// The dialog that says how to play.
import icons { Icon }
import widgets/dialog
import widgets/shortcuts
import ./address
import ./ducks { Ducks }
import ./game
import ./keys
import ./words { caption_of }

pub var is_open = false

pub fn open() { @is_open = true }

pub view Help() {
  <button
    class="icon ghost"
    aria-label="How to play"
    data-tip="How to play"
    data-tip-keys="?"
    on.click={open()}
  >
    <Icon name={icons.circle_question_mark}/>
  </button>
  if @is_open {
    <dialog.Dialog
      class="help"
      aria-labelledby="help-title"
      on.close={@is_open = false}
      on.keydown={keys.drop_if_hasty(event)}
    >
      <h2 id="help-title" tabindex="-1" autofocus>"How to read the wind"</h2>
      <Instructions/>
      <AboutThePond/>
      <shortcuts.Sheet commands={keys.commands} class="wide-only"/>
      <footer>
        <button
          on.click={
            @is_open = false
            address.start_voyage()
          }
        >
          "Start a new voyage"
        </button>
        <button class="primary" on.click={@is_open = false}>"Back to the bath"</button>
      </footer>
    </dialog.Dialog>
  }
}

view Instructions() {
  <p>
    "Every clue is an arrow in disguise, and the longer it is, the faster. They’re all to the same "
    "scale, so lay them head to tail in your mind. The wind runs from the first tail to the last head."
  </p>
  <Example/>
  <p>
    "Drag across the bay to draw the way that the wind blows " <em>"toward"</em> ". Only its "
    "direction counts, to the nearest of sixteen compass points. Press a clue’s name in the list to "
    "pick it out, and pay no attention to the kite."
  </p>
  <ul class="prizes">
    <li><Ducks count={3}/>"Dead on"</li>
    <li><Ducks count={2}/>"1 point off"</li>
    <li><Ducks count={1}/>"2 points off"</li>
  </ul>
}

view AboutThePond() {
  <h3>"The Practice Pond"</h3>
  <p>
    "Press Practice, or a crossing’s name in the logbook, to play rounds that don’t touch your "
    "voyage. Switch clues on and off as you like, so long as the rest still give the wind. Each "
    "change starts the next round."
  </p>
  <p>
    "Before you call, you can lay up to three clues head to tail, each forward or reversed, to see "
    "what they make. Then draw your own arrow. The tally counts only rounds in which you laid "
    "nothing, but showing the sum is free. Changing a switch or leaving clears it."
  </p>
  <p>
    "Switch on the fog to race the clock. Every five seconds it takes the easiest clue that can be "
    "spared: smoke, track, ripples, flag, foam, spray. It waits while you read this, and stops for "
    "the round once you call the wind or lay a clue. The wind and the ducks stay the same."
  </p>
}

view Example() {
  <svg
    class="example"
    viewBox="0 0 320 120"
    role="img"
    aria-label="A track to the east and a flag to the north-west add up to a wind to the north-east"
  >
    <g style.color={caption_of(:track).color}>
      <path d="M60 95H248"/><polygon points="260,95 244,88 244,102"/>
      <text x="160" y="115">"Track"</text>
    </g>
    <g style.color={caption_of(:flag).color}>
      <path d="M260 95L174 18"/><polygon points="165,10 182,15 172,26"/>
      <text x="245" y="48">"Flag"</text>
    </g>
    <g style.color={words.wind_color}>
      <path d="M60 95L156 18"/><polygon points="165,10 148,15 157,26"/>
      <text x="80" y="48">"Wind"</text>
    </g>
  </svg>
}
