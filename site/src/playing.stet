// The screen for a round.
import ./board { Board }
import ./cards { Cards }
import ./choir { Choir }
import ./conductor
import ./dragging
import ./entries { SetList }
import ./game { Game, Round }
import ./judge { Request }
import ./moves
import ./music { Singer }
import ./picking
import ./remedies { Remedies }
import ./request_card { Reckoning, RequestCard }
import ./session
import ./singers { color_of, name_of }

pub view Playing(game: Game, round: Round) {
  // The later round that's being looked at. It's kept here, and not in the game, so nothing that's
  // heard, saved or scored can depend on it.
  var ahead: Singer? = none
  live verdict = game.verdict()

  // That round has no goal yet, and the board doesn't draw one.
  live preview = @ahead.map(singer => {
    judge.judge(Request { pattern: game.pattern_of(singer), goal: 1 }, game.heard())
  })

  task end_look {
    restart on game.deal, round.singer

    @ahead = none
  }

  judged = @verdict else return

  <main class="table" style.--singer={color_of(round.singer)}>
    <div class="stage" class.looking={@ahead is not none}>
      <Choir game={game} voices={conductor.voices}/>
      <SetList game={game} round={round} ahead={edit @ahead}/>
      <Board
        layers={game.heard()}
        verdict={@preview else judged}
        now={conductor.beat}
        round={round}
        picked={picking.picked_pitch}
        on.choose={picking.choose_beat(value)}
      />
      <Cards round={round}/>
      <dragging.CarriedCard/>
    </div>
    <div class="lectern">
      <RequestCard
        key={round.singer}
        tally={judged.tally()}
        recorded={game.layers}
        replaced={game.replaced_in(round.singer)}
        is_eased={game.eased == round.singer}
      />
      <Reckoning tally={judged.tally()}/>
      <button
        id="record"
        class="primary"
        aria-describedby="warning"
        disabled={not session.can_record}
        on.click={moves.record()}
      >
        "Record {name_of(round.singer)}'s layer"
      </button>
      <Remedies key={round.singer} game={game} round={round}/>
    </div>
  </main>
}
