// The three ways out of a bad round: the redraw, erasing a layer, and easing the request. Only the
// first two are favors.
import icons { Icon }
import widgets/dialog
import ./board { Board }
import ./game { EasingRefusal, Game, Round }
import ./judge { Tally }
import ./moves
import ./music { Singer, without }
import ./singers { color_of, name_of }

pub view Remedies(game: Game, round: Round) {
  var is_erasing = false
  live easing_refusal = game.easing_refusal()

  <div class="remedies">
    <div>
      <button
        disabled={not game.can_redraw()}
        aria-describedby="redraw-terms"
        on.click={moves.redraw()}
      >
        <Icon name={icons.dices}/>"Gamble on a redraw"
      </button>
      <small id="redraw-terms">{redraw_terms(round)}</small>
    </div>
    <div>
      <button
        disabled={not game.can_erase()}
        aria-describedby="erase-terms"
        on.click={@is_erasing = true}
      >
        <Icon name={icons.eraser}/>"Erase a layer"
      </button>
      <small id="erase-terms">{erase_terms(game, round)}</small>
    </div>
    <div>
      <button
        disabled={@easing_refusal is not none}
        aria-describedby="ease-terms"
        on.click={moves.ease()}
      >
        <Icon name={icons.feather}/>"Ease the request"
      </button>
      <small id="ease-terms">{ease_terms(@easing_refusal)}</small>
    </div>
  </div>
  if @is_erasing and game.can_erase() {
    <EraseDialog game={game} round={round} on.close={@is_erasing = false}/>
  }
}

fn redraw_terms(round: Round) -> Text {
  unplaced = round.hand.unplaced()
  match round.favor {
    :redrew => "You've had this round's redraw."
    :erased => "Not in a round when you erase."
    :unused if round.hand.is_ready() => "Take back a note to redraw it."
    :unused =>
      "Swap your {unplaced} unplaced cards for {unplaced - 1} that you must sing. Once a round."
  }
}

fn erase_terms(game: Game, round: Round) -> Text {
  if game.erased is some(singer) { return "You erased {name_of(singer)}." }
  if game.layers.is_empty() { return "Nothing is recorded yet." }
  if round.favor == :redrew { return "Not in a round when you redraw." }
  "Silence one singer for good, in place of this round's redraw. Once a game."
}

fn ease_terms(refusal: EasingRefusal?) -> Text {
  reason = refusal else return "Ask for one fewer. Once a game."
  match reason {
    :spent(singer) => "You eased round {singer + 1}."
    :goal_of_one => "It can't ask for fewer than one."
    :met_already => "The recorded layers would meet it on their own."
    :met_after_erasure => "After an erasure, the other layers could meet it on their own."
    :game_over => panic("the button is drawn only during a round")
  }
}

// Shows the loop as it would be, since there's no going back.
view EraseDialog(game: Game, round: Round, on.close) {
  var chosen: Singer = game.layers[0].singer
  live remaining = without(game.heard(), @chosen)
  live before = judge.judge(round.request, game.heard())
  live after = judge.judge(round.request, @remaining)

  <dialog.Dialog class="erase" aria-label="Erase a layer" on.close={on.close()}>
    <h2>"Who should fall silent?"</h2>
    <div class="segmented" role="group" aria-label="Singers">
      for layer in game.layers {
        <button
          aria-pressed={layer.singer == @chosen}
          style.color={color_of(layer.singer)}
          on.click={@chosen = layer.singer}
        >
          {name_of(layer.singer)}
        </button>
      }
    </div>
    <Board layers={@remaining} verdict={@after}/>
    <p id="erase-effect">
      "You have {summary(@before.tally())}. Without {name_of(@chosen)} you'd have "
      <b>{summary(@after.tally())}</b>
      ". You keep the points from past rounds."
    </p>
    <footer class="row">
      <button autofocus on.click={on.close()}>"Keep everyone"</button>
      <button class="danger" on.click={moves.erase(@chosen)}>
        "Erase {name_of(@chosen)} for good"
      </button>
    </footer>
  </dialog.Dialog>
}

fn summary(tally: Tally) -> Text {
  combinations = tally.combinations.with_noun("combination", "combinations")
  "{combinations} and {tally.clashes.with_noun("clash", "clashes")}"
}
