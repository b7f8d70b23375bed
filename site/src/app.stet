import widgets/toasts
import ./game { Game }
import ./music { round_count }
import ./playing { Playing }
import ./session

view Page() {
  <div class="dark chapel">
    <header class="top">
      <h1>"A Choir of Past Hands"</h1>
      if session.current is some(game) { <Standing game={game}/> }
    </header>
    if session.current is some(game) and game.round is some(round) {
      <Playing game={game} round={round}/>
    } else {
      <button class="primary" on.click={session.start_at_random()}>"Begin"</button>
    }
    <toasts.ToastList/>
  </div>
}

view Standing(game: Game) {
  <p class="standing">
    if game.round is some(round) {
      <span id="round">"Round " <b>"{round.singer + 1}"</b> " of {round_count}"</span>
    }
    <span id="score">"Score " <b key={game.score()}>"{game.score()}"</b></span>
  </p>
}
