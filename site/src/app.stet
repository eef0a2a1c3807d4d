import ./bay { Bay }
import ./briefing { Briefing }
import ./game

view Page() {
  <main class="game dark">
    <header class="masthead"><h1>"Read the Wind by Eye"</h1></header>
    <div class="stage"><Bay/></div>
    <div class="panel"><h2>{game.crossing.passage.title}</h2><Briefing/></div>
  </main>
}
