import ./bay { Bay }
import ./briefing { Briefing }
import ./ducks { Duck }
import ./game
import ./helm { ExplanationControls, GuessControls }
import ./verdict { Verdict }
import ./voyage { crossing_count }

view Page() {
  <main class="game dark">
    <header class="masthead">
      <h1>"Read the Wind by Eye"</h1>
      <p class="score"><Duck/>{game.voyage.ducks()}<span class="sr-only">" won"</span></p>
    </header>
    <Bay/>
    <div class="panel">
      <Heading/>
      if game.outcome is some(outcome) { <Verdict outcome={outcome}/> } else { <Briefing/> }
    </div>
    <div class="helm">
      match game.phase {
        :guessing => <GuessControls/>
        :explaining => <ExplanationControls/>
        :home => <p>"Home and dry"</p>
      }
    </div>
  </main>
}

view Heading() {
  passage = game.crossing.passage

  <hgroup>
    <p class="progress">"Crossing {Int(passage) + 1} of {crossing_count}"</p>
    <h2>{passage.title}</h2>
  </hgroup>
}
