import icons { Icon }
import widgets/toasts
import ./conductor
import ./finale { Finale }
import ./game { Game }
import ./help { Help }
import ./keys
import ./music { round_count }
import ./playing { Playing }
import ./session
import ./speaker { BrowserSpeaker, Speaker }
import ./welcome { Welcome }

with Speaker = BrowserSpeaker {}

view Page() {
  <div class="dark chapel" on.keydown={keys.press(event)}>
    if session.current is some(game) {
      <header class="top">
        <h1>"A Choir of Past Hands"</h1>
        <Standing game={game}/>
        <div class="tools">
          <button id="play" on.click={conductor.toggle()}>
            if conductor.is_playing {
              <Icon name={icons.pause}/>"Pause"
            } else {
              <Icon name={icons.play}/>"Listen"
            }
          </button>
          <Help/>
        </div>
      </header>
      if game.round is some(round) {
        <Playing game={game} round={round}/>
      } else {
        <Finale game={game}/>
      }
    } else {
      <Welcome/>
    }
    <toasts.ToastList/>
  </div>
}

view Standing(game: Game) {
  <p class="standing">
    if game.round is some(round) {
      <span id="round">"Round " <b>"{round.singer + 1}"</b> " of {round_count}"</span>
    }
    <span id="score">"Score " <b key={game.score()}>"{game.score()}"</b></span>
  </p>
}
