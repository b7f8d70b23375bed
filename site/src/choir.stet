// The six singers, each a hand in its own window.
import ./game { Game }
import ./music { Pitch, Singer, Voice, round_count, syllable }
import ./singers { color_of, name_of }

type Presence = waiting | learning | singing | erased

// `voices` are the notes being sung at this moment. With no game, the whole choir is there.
pub view Choir(game: read Game?, voices: [Voice]) {
  <ol class="choir" aria-label="The choir">
    for singer in 0..round_count {
      presence = if game is some(played) { presence_of(singer, played) } else { Presence.singing }
      pitch = voices.first_where(voice => voice.singer == singer)?.pitch
      <li class={presence.name} class.sounding={pitch is not none} style.color={color_of(singer)}>
        <Portrait singer={singer} pitch={pitch}/>
        <p>
          <b>{name_of(singer)}</b>
          if game is some(played) { " " <span>{caption(singer, played)}</span> }
        </p>
      </li>
    }
  </ol>
}

fn presence_of(singer: Singer, game: Game) -> Presence {
  if game.erased == singer { return :erased }
  if singer < game.tallies.size { return :singing }
  if game.round?.singer == singer { :learning } else { :waiting }
}

fn caption(singer: Singer, game: Game) -> Text {
  match presence_of(singer, game) {
    :waiting => "round {singer + 1}"
    :learning => "learning"
    :singing => "+{game.tallies[singer].points()}"
    :erased => "erased"
  }
}

// Each singer holds their thumb and four fingers in their own way.
table fingers(singer: Singer) -> Literal {
  0    => "M36 76 22 62M38 58 34 31M47 55 46 23M56 55 58 26M64 60 70 38"
  1    => "M36 78 24 60M37 58V30M46 55V22M55 55V25M64 60V36"
  2    => "M64 76 80 66M62 58 72 33M54 55 56 23M46 55 40 26M37 62 24 42"
  3    => "M36 76 20 68M39 58 32 27M48 55 54 22M56 55 58 46M64 60 66 50"
  4    => "M64 78Q78 72 78 58M62 58Q68 44 64 31M54 55Q58 38 52 24M45 55Q47 40 40 28M37 60Q36 48 29 41"
  else => "M64 76 80 64M62 58 66 26M54 55V45M45 55V46M37 60 30 34"
}

// Half the width and height of a mouth that's singing each syllable's vowel.
table mouth(pitch: Pitch) -> (F64, F64) {
  0 or 4 => (4.0, 5.5)
  1      => (6.5, 4.5)
  2      => (7.5, 3.0)
  else   => (6.0, 7.0)
}

view Portrait(singer: Singer, pitch: Pitch?) {
  <svg viewBox="0 0 100 112" aria-hidden="true">
    <path class="window" d="M5 111V54C5 26 28 9 50 1 72 9 95 26 95 54V111Z"/>
    <path class="robe" d="M37 92H63L72 110H28Z"/>
    <g class="figure">
      <path class="fingers" d={fingers(singer)}/>
      <path class="palm" d="M32.5 53Q50 45 68.5 55V73Q68 87 59 92V97H41V92Q32 87 32.5 73Z"/>
      <g class="face">
        if pitch is some(sung) {
          <path d="M39 63q3.5 -4 7 0M55 63q3.5 -4 7 0"/>
          <ellipse cx="50.5" cy="76" rx={mouth(sung).0} ry={mouth(sung).1}/>
        } else {
          <path d="M39 63q3.5 3.5 7 0M55 63q3.5 3.5 7 0M47 76q3.5 2 7 0"/>
        }
      </g>
    </g>
    <path class="ruff" d="M35 94Q50 102 65.5 94"/>
    if pitch is some(sung) { <text key={sung} x="82" y="102">{syllable(sung)}</text> }
  </svg>
}
