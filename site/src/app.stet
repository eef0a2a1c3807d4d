import widgets/toasts
import widgets/tooltips
import ./address
import ./at_sea { VoyageClues, VoyageHeading, VoyageScore }
import ./bay { Bay }
import ./briefing { Briefing }
import ./game
import ./helm { ExplanationControls, GuessControls, HomeControls }
import ./help { Help }
import ./keys
import ./logbook { Logbook }
import ./pond { PondClues, PondHeading, PondNews, PondScore }
import ./saving
import ./scrolling
import ./switches { Switches }
import ./verdict { Verdict }

// No handler can go round the history's rules, by writing to the browser's storage some other way.
claim never uses Storage.set except [saving.save]

// No other view asks whether the player is at the pond. This one asks for each part that differs,
// so that the canvas, the help and the buttons stay as they are when the player comes or goes.
view Page() {
  <main class="game dark" on.keydown={keys.press(event)}>
    <header class="masthead" id={scrolling.masthead_id}>
      <h1>"Read the Wind by Eye"</h1>
      if game.pond is some(pond) { <PondScore tally={pond.tally}/> } else { <VoyageScore/> }
      <Help/>
    </header>
    <Bay/>
    <div class="panel" id={scrolling.panel_id}>
      if address.stand_in is some(stand_in) {
        <p class="alert warning" role="alert">"That link was no good, so here’s {stand_in}."</p>
      }
      if game.phase == :home {
        <Logbook/>
      } else {
        if game.pond is some(pond) {
          <PondHeading round={pond.round}/>
          <Switches round={pond.round}/>
        } else {
          <VoyageHeading passage={game.voyage.passage()}/>
        }

        if game.situation.outcome is some(outcome) {
          <Verdict outcome={outcome}/>
        } else {
          <Briefing>
            if game.pond is some(pond) { <PondClues practice={pond}/> } else { <VoyageClues/> }
          </Briefing>
        }
      }
    </div>
    <div class="helm">
      match game.phase {
        :guessing => {
          if game.pond is some(pond) { <PondNews practice={pond}/> }
          <GuessControls/>
        }
        :explaining => <ExplanationControls/>
        :home => <HomeControls/>
      }
    </div>
    <toasts.ToastList/>
    <tooltips.Tooltips/>
  </main>
}
