// The parts of the page that only a voyage has.
import ./address
import ./briefing { ClueButton }
import ./clues { Clue, Clues }
import ./crossing { Passage }
import ./ducks { Duck }
import ./game
import ./voyage { crossing_count }
import ./words

pub view VoyageScore() {
  <p class="score"><Duck/>{game.ducks_won}<span class="sr-only">" won"</span></p>
  <button class="small" on.click={address.start_practice(Clues.all())}>"Practice"</button>
}

pub view VoyageHeading(passage: Passage) {
  <div>
    <div class="stages">
      <p class="progress">"Crossing {Int(passage) + 1} of {crossing_count}"</p>
      for other in Passage.all {
        <span class.past={Int(other) < Int(passage)} class.present={other == passage}></span>
      }
    </div>
    <h2>{passage.title}</h2>
  </div>
  if game.phase == :guessing { <p class="story">{words.story_of(passage)}</p> }
}

pub view VoyageClues() {
  for clue in Clue.all { <li><ClueButton clue={clue}/></li> }
}
