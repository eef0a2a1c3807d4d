import widgets/toasts
import widgets/tooltips
import ./address
import ./bay { Bay }
import ./briefing { Briefing }
import ./clues { Clues }
import ./crossing { Passage }
import ./ducks { Duck }
import ./game
import ./helm { ExplanationControls, GuessControls, HomeControls }
import ./help { Help }
import ./keys
import ./logbook { Logbook }
import ./pond { PondHeading, PondScore }
import ./saving
import ./scrolling
import ./switches { Switches }
import ./verdict { Verdict }
import ./voyage { crossing_count }

// No handler can go round the history's rules, by writing to the browser's storage some other way.
claim never uses Storage.set except [saving.save]

view Page() {
  <main class="game dark" on.keydown={keys.press(event)}>
    <header class="masthead" id={scrolling.masthead_id}>
      <h1>"Read the Wind by Eye"</h1>
      if game.pond is some(pond) {
        <PondScore tally={pond.tally}/>
      } else {
        <p class="score"><Duck/>{game.ducks_won}<span class="sr-only">" won"</span></p>
        <button class="small" on.click={address.start_practice(Clues.all())}>"Practice"</button>
      }
      <Help/>
    </header>
    <Bay/>
    <div class="panel" id={scrolling.panel_id}>
      if address.stand_in is some(stand_in) {
        <p class="alert warning" role="alert">"That link was no good, so here’s {stand_in}."</p>
      }
      if game.phase == :home {
        <Logbook/>
      } else {
        if game.pond is some(pond) {
          <PondHeading round={pond.round}/>
          <Switches round={pond.round}/>
        } else {
          <Heading/>
        }

        if game.outcome is some(outcome) { <Verdict outcome={outcome}/> } else { <Briefing/> }
      }
    </div>
    <div class="helm">
      match game.phase {
        :guessing => <GuessControls/>
        :explaining => <ExplanationControls/>
        :home => <HomeControls/>
      }
    </div>
    <toasts.ToastList/>
    <tooltips.Tooltips/>
  </main>
}

view Heading() {
  passage = game.crossing.passage

  <div>
    <div class="stages">
      <p class="progress">"Crossing {Int(passage) + 1} of {crossing_count}"</p>
      for other in Passage.all {
        <span class.past={Int(other) < Int(passage)} class.present={other == passage}></span>
      }
    </div>
    <h2>{passage.title}</h2>
  </div>
}
