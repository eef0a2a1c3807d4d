// The pond's switches, one for each clue and one for the fog.
import ./clues { Clue }
import ./game
import ./practice { Practice, Round }
import ./words { caption_of }

type Switch = clue(Clue) | fog

fn Switch.id(self) -> HtmlName {
  match self {
    :clue(clue) => "switch-{clue.name}"
    :fog => "switch-fog"
  }
}

const refusal_id = "needed"

// The page says that this clue can't be spared, until the next stage.
var needed_clue: Clue? = none

pub fn begin_stage() { @needed_clue = none }

fn flip(switch: Switch) {
  // A tap on a switch seldom scrolls, so that the next one is still at hand. But on a phone a
  // switch moves far when the verdict above it goes, and the keyboard's focus must always be seen.
  is_by_key = not Window.find(":focus-visible", "").is_empty()
  if game.phase == :explaining or is_by_key { Window.scroll_into_view(switch.id()) }

  has_moved_on = game.change_practice(practice => match switch {
    :clue(clue) => { _ = practice.switch(clue) }
    :fog => practice.switch_fog()
  })

  if not has_moved_on and switch is :clue(clue) {
    @needed_clue = clue

    // If the window has no room for both, it's the switch that stays in view.
    Window.scroll_into_view(refusal_id)
    Window.scroll_into_view(switch.id())
  }
}

pub view Switches(round: Round) {
  <div class="switchboard">
    <div class="switches" role="group" aria-label="Clues to practice with">
      for clue in Clue.all {
        <label style.color={caption_of(clue).color}>
          <Toggle switch={:clue(clue)} is_on={round.switched_on.has(clue)}/>
          {caption_of(clue).name}
        </label>
      }
    </div>
    <p id={refusal_id} class="needed" role="status">
      if @needed_clue is some(clue) {
        "That clue is needed: without the {clue.name}, the rest wouldn’t give the wind."
      }
    </p>
    <label class="fog"><Toggle switch={:fog} is_on={round.has_fog}/>"Fog"</label>
  </div>
}

view Toggle(switch: Switch, is_on: Bool) {
  <input id={switch.id()} type="checkbox" role="switch" checked={is_on} on.change={flip(switch)}/>
}
