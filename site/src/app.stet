import icons { Icon }
import widgets/dialog
import ./backup
import ./conductor
import ./deals
import ./finale { Finale }
import ./game { Game }
import ./hall
import ./help { Help }
import ./keepsake
import ./keys
import ./music { round_count }
import ./notice { Notice }
import ./picking
import ./playing { Playing }
import ./session
import ./speaker { BrowserSpeaker, Speaker }
import ./welcome { Welcome }

with Speaker = BrowserSpeaker {}

// Nothing reaches the speaker but the choir's cues, and a card that's picked up.
claim never uses BrowserSpeaker.sing except [conductor.conduct, conductor.audition]
claim never uses conductor.audition except [picking.pick, picking.begin_drag]
claim never uses hall.Hall.sing except [BrowserSpeaker.sing, keepsake.save_song]

// A game is thrown away only by "New game", by starting one, or by a link, which all ask alike.
claim never uses session.replace except [deals.leave_for]

claim never uses deals.leave_for except [
  deals.start_over,
  deals.start_at_random,
  deals.start_daily,
  deals.accept_challenge,
]

// While there's a song that hasn't been saved, the player has to have agreed to lose what they saw.
claim before session.replace(seen, _) {
  not session.has_unsaved_song or (seen is some(game) and deals.may_abandon(game) returned true)
}

// A song counts as saved only once the browser has been given a file.
claim never uses session.note_saved_song except [keepsake.save_song]
claim before session.note_saved_song(_) { Files.download called }

view Page() {
  task follow_link {
    run while not backup.is_loading

    await deals.accept_challenge()
  }

  // Nothing is shown or played until what a crash took has been put back.
  if backup.is_loading { return }

  <div class="dark chapel" on.keydown={keys.press(event)}>
    if session.current is some(game) {
      <header class="top">
        <h1>"A Choir of Past Hands"</h1>
        <Standing game={game}/>
        <Tools/>
      </header>
    }
    <Notice has_save_failed={session.has_save_failed} is_at_risk={backup.is_at_risk}/>
    if session.current is some(game) {
      if game.round is some(round) {
        <Playing game={game} round={round}/>
      } else {
        <Finale game={game}/>
      }
    } else {
      <Welcome/>
    }
    <dialog.ConfirmDialog/>
  </div>
}

view Standing(game: Game) {
  <p class="standing">
    if game.round is some(round) {
      <span id="round">"Round " <b>"{round.singer + 1}"</b> " of {round_count}"</span>
    }
    <span id="score">"Score " <b key={game.score()}>"{game.score()}"</b></span>
  </p>
}

view Tools() {
  <div class="tools">
    <button id="play" on.click={conductor.toggle()}>
      if conductor.is_playing {
        <Icon name={icons.pause}/>"Pause"
      } else {
        <Icon name={icons.play}/>"Listen"
      }
    </button>
    <Help/>
    <button class="ghost" aria-label="New game" on.click={await deals.start_over()}>
      <Icon name={icons.rotate_ccw}/><span class="wide-only">"New game"</span>
    </button>
  </div>
}
