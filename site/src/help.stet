// The rules, in a dialog.
import icons { Icon }
import widgets/dialog
import widgets/shortcuts { KeyCaps }
import ./board { Board }
import ./judge { Request, clash_cost, request_bonus }
import ./music { Layer, Note }

const example: List<Layer> = [
  Layer {
    singer: 0,
    notes: [Note { beat: 1, pitch: 1 }, Note { beat: 5, pitch: 2 }, Note { beat: 6, pitch: 3 }],
  },
  Layer { singer: 1, notes: [Note { beat: 2, pitch: 2 }, Note { beat: 6, pitch: 4 }] },
]

pub view Help() {
  var is_open = false

  <button class="ghost" aria-label="How to play" on.click={@is_open = true}>
    <Icon name={icons.book_open}/><span class="wide-only">"How to play"</span>
  </button>
  if @is_open {
    <dialog.Dialog class="help" aria-label="The rules" on.close={@is_open = false}>
      <header>
        <h2>"How to play"</h2>
        <button on.click={@is_open = false}>"Close"</button>
      </header>
      <Rules/>
    </dialog.Dialog>
  }
}

view Rules() {
  <p>
    <b>"Place four of your five cards. "</b>
    "A card sets the note, and you choose its beat. Once you record them, their singer repeats them "
    "in every later round."
  </p>
  <p>
    <b>"Meet the request. "</b>
    "Each combination scores, whoever sings its notes, and enough of them earn {request_bonus} more. "
    "Beat 8 leads back to beat 1."
  </p>
  <p>
    <b>"Mind the clashes. "</b>
    "Two notes one step apart on the same beat can't be part of any combination, and cost "
    "{clash_cost} in every round that they're heard. A round never scores below 0."
  </p>
  <figure>
    <Board layers={example} verdict={judge.judge(Request { pattern: :rising, goal: 2 }, example)}/>
    <figcaption>"Bruno completes one rising pair for Alba, and spoils another."</figcaption>
  </figure>
  <p>
    <b>"Sing for later rounds. "</b>
    "The set list shows each round's pattern, and how many are sung already. Choose a later round to "
    "see its combinations on the board, and choose it again to come back. They score when that round "
    "opens, though its goal will ask for more. If your four cards would put the next pattern out of "
    "reach, its entry warns you, and another may stand in for it."
  </p>
  <p>
    <b>"Stuck? "</b>
    "Your cards won't always be enough. Place the good ones and redraw the rest, or once in a game, "
    "erase a layer. A round allows one or the other."
  </p>
  <p>
    <b>"One short? "</b>
    "Once in a game, you can ease the request so that it asks for one fewer. It still earns "
    "{request_bonus}, and you keep your redraw or erasure. It can't be undone, and it's only allowed "
    "if the request would still need a new note, even after an erasure."
  </p>
  <p>
    <b>"Keys. "</b>
    <kbd>"A S D F G"</kbd>" pick a card, and "<kbd>"1"</kbd>" to "<kbd>"8"</kbd>" choose a beat. "
    "To take a note back, press its card's key twice. "
    <KeyCaps keys="escape"/>
    " puts a card back where it was, "
    <KeyCaps keys="shift+r"/>
    " records, and "
    <KeyCaps keys="p"/>" plays or pauses."
  </p>
}
