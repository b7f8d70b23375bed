// The last screen, with the score and the song.
import fields
import icons { Icon }
import extra/data_table
import ./board { Board }
import ./choir { Choir }
import ./conductor
import ./deals
import ./game { Game }
import ./judge { Tally }
import ./keepsake
import ./music { round_count }
import ./session
import ./song

pub view Finale(game: Game) {
  <main class="table">
    <div class="stage">
      <hgroup>
        <p class="eyebrow">"Your song"</p>
        <h2 id="song-title" tabindex="-1" autofocus>{song.title(game.layers)}</h2>
      </hgroup>
      <Choir game={game} voices={conductor.voices}/>
      <Board
        layers={
          if conductor.pulse is some(pulse) {
            song.entered(game.layers, pulse.step)
          } else {
            game.layers
          }
        }
        now={conductor.beat}
      />
      <div class="row keepsakes">
        <button class="primary" on.click={await deals.start_at_random()}>"Play again"</button>
        <button on.click={await keepsake.save_song(game.layers)}>
          <Icon name={icons.download}/>"Save the song"
        </button>
        <button on.click={await deals.copy_challenge(game)}>
          <Icon name={icons.link}/>"Challenge a friend"
        </button>
      </div>
    </div>
    <section class="outcome" aria-label="Your score">
      <p class="eyebrow">"Final score"</p>
      <p id="final-score">"{game.score()}"</p>
      <p id="praise">
        "You met {game.requests_met()} of {round_count} requests. {song.praise(game.requests_met())}"
      </p>
      <Ledger game={game}/>
      <p id="best">"Your best is {session.best_score}."</p>
    </section>
  </main>
}

pub data LedgerLine { round: Int, request: Text, sung: Text, points: Int }

pub LedgerLine is fields.Fields

fn ledger_line(round: Int, tally: Tally) -> LedgerLine {
  sung = "{tally.combinations} of {tally.request.goal}{if tally.is_met() { " ✓" } else { "" }}"
  LedgerLine { round, request: tally.request.pattern.title, sung, points: tally.points() }
}

view Ledger(game: Game) {
  live columns = [
    data_table.column("request", "Request", sortable: false),
    data_table.column("sung", "Sung", sortable: false),
    data_table.column("points", "Points", sortable: false, numeric: true),
  ]
  live lines = List.filled_by(game.tallies.size, round => ledger_line(round, game.tallies[round]))
  live table = data_table.table(@lines, line => "{line.round}", @columns)

  <data_table.Table table={@table} label="The six rounds" cards={false}>
    view cell(line, field) {
      "{@table.cell_text(line, field)}"
      if field == "request" and game.replaced_in(line.round) is some(listed) {
        " " <small>"In place of {listed.title}"</small>
      }
      if field == "request" and game.eased == line.round { " " <small>"Eased"</small> }
    }
  </data_table.Table>
}
