import widgets/toasts
import ./game { Game }
import ./music { round_count }
import ./playing { Playing }
import ./session
import ./welcome { Welcome }

view Page() {
  <div class="dark chapel">
    if session.current is some(game) {
      <header class="top">
        <h1>"A Choir of Past Hands"</h1>
        <Standing game={game}/>
      </header>
      if game.round is some(round) { <Playing game={game} round={round}/> }
    } else {
      <Welcome/>
    }
    <toasts.ToastList/>
  </div>
}

view Standing(game: Game) {
  <p class="standing">
    if game.round is some(round) {
      <span id="round">"Round " <b>"{round.singer + 1}"</b> " of {round_count}"</span>
    }
    <span id="score">"Score " <b key={game.score()}>"{game.score()}"</b></span>
  </p>
}
