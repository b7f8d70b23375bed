// The set list as it's shown, with an entry for each round.
import ./diagram { Diagram }
import ./game { Game, Round }
import ./judge { combinations }
import ./music { Singer, round_count }
import ./patterns { Pattern, explain }

// `ahead` is the later round that the player is looking at.
pub view SetList(game: Game, round: Round, edit ahead: Singer?) {
  live has_warning = game.has_warning()

  <ol class="set-list" aria-label="The set list">
    for singer in 0..round_count {
      pattern = game.pattern_of(singer)
      <li
        id="entry-{singer + 1}"
        aria-current={if singer == round.singer { "step" } else { "false" }}
      >
        if singer > round.singer {
          <button
            class="plain entry"
            aria-pressed={@ahead == singer}
            on.click={@ahead = if @ahead == singer { none } else { singer }}
          >
            <Entry singer={singer} pattern={pattern}>
              "{combinations(pattern, game.heard()).size} sung"
            </Entry>
          </button>
        } else {
          <div class="entry" class.past={singer < round.singer}>
            <Entry singer={singer} pattern={pattern}>
              if singer == round.singer { "now" } else { "done" }
            </Entry>
          </div>
        }
        // This is there before its words are, so that a screen reader says them.
        if singer == round.singer + 1 {
          <p id="warning" role="status">
            if @has_warning {
              <span class="sr-only">"Round {singer + 1}, {pattern.title}: "</span>
              <strong>"Out of reach if you record this"</strong>
            }
          </p>
        }
      </li>
    }
  </ol>
  <p class="look" role="status">
    if @ahead is some(singer) {
      pattern = game.pattern_of(singer)
      <strong>
        "Looking at round {singer + 1}: {pattern.title}, {pattern.points} points each. "
      </strong>
      <span>{explain(pattern)}</span>
    } else if round.singer < round_count - 1 {
      "Choose a later round to see its combinations on the board."
    }
  </p>
}

view Entry(singer: Singer, pattern: Pattern, children: view()) {
  <span class="number"><span class="sr-only">"Round "</span>"{singer + 1} "</span>
  <Diagram pattern={pattern}/>
  <b>"{pattern.title} "</b>
  <span class="state">children()</span>
}
