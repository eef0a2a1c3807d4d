// The end of a voyage: a rank, and a row for each crossing.
import fields
import extra/data_table
import ./address
import ./crossing { Crossing, Passage }
import ./ducks { Ducks }
import ./game
import ./saving
import ./voyage { Outcome, crossing_count, most_ducks }

table rank(ducks: Int) -> Str {
  21      => "Admiral of the Bath"
  17..=20 => "Master of the Taps"
  12..=16 => "Able Bather"
  6..=11  => "Loofah’s Mate"
  else    => "Drifting Sponge"
}

data Entry { crossing: Text, call: Text, wind: Text, error: Int, ducks: Int }
Entry is fields.Fields

fn entry_for(passage: Passage, outcome: Outcome) -> Entry {
  Entry {
    crossing: passage.title,
    call: outcome.guess.label,
    wind: outcome.answer.label,
    error: outcome.error(),
    ducks: outcome.ducks(),
  }
}

pub view Logbook() {
  live entries =
    List.filled_by(game.outcomes.size, i => entry_for(Passage.all[i], game.outcomes[i]))
  live columns = [
    data_table.column("crossing", "Crossing", sortable: false),
    data_table.column("call", "Call", sortable: false),
    data_table.column("wind", "Wind", sortable: false),
    data_table.column("error", "Off", sortable: false, numeric: true),
    data_table.column("ducks", "Ducks", sortable: false),
  ]
  live log = data_table.table(@entries, entry => entry.crossing, @columns)

  // The focus comes here and not to "New voyage", so that one Enter too many loses nothing.
  <hgroup tabindex="-1" autofocus>
    <p class="progress">"Home and dry"</p>
    <h2>{rank(game.ducks_won)}</h2>
  </hgroup>
  <p class="story">
    "You won " <b>"{game.ducks_won} of {crossing_count * most_ducks} ducks"</b> "."
    if saving.history.best > game.ducks_won {
      " Your best is {saving.history.best}."
    } else {
      " That’s your best yet."
    }
  </p>
  <data_table.Table table={@log} label="Logbook" cards={false} class="logbook">
    view cell(entry, field) {
      match field {
        "crossing" => <PracticeLink title={entry.crossing}/>
        "ducks" => <Ducks count={entry.ducks}/>
        else => "{@log.cell_text(entry, field)}"
      }
    }
  </data_table.Table>
  <p class="muted">"Press a crossing’s name to practice with its clues."</p>
}

view PracticeLink(title: Str) {
  passage = Passage.all.first_where(other => other.title == title) else panic("no such passage")

  <button
    class="link"
    aria-label="Practice {title}"
    on.click={address.start_practice(Crossing(game.voyage.seed, passage).clues)}
  >
    {title}
  </button>
}
