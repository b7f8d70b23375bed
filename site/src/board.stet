// The loop: a column for each beat, with every note that's heard and what the judge makes of it.
import ./dragging { Pressable }
import ./game { Round }
import ./judge { Verdict, is_sour }
import ./music { Beat, Layer, Note, Pitch, Singer, beat_count, pitch_count, syllable, voices_on }
import ./singers { color_of, name_of }
import ./threads { thread }

// `round` is the one whose notes can still be moved, and `picked` is the pitch being placed.
pub view Board(
  layers: [Layer],
  verdict: Verdict? = none,
  now: Beat? = none,
  round: read Round? = none,
  picked: Pitch? = none,
  on.choose: Beat,
) {
  <div class="board">
    <div class="scale" aria-hidden="true">
      for pitch in reverse 0..pitch_count {
        <span class.picked={picked == pitch}>{syllable(pitch)}</span>
      }
    </div>
    <div class="beats" role="group" aria-label="The loop">
      if verdict is some(judged) { <Threads verdict={judged}/> }
      for beat in 0..beat_count {
        <Pressable
          class="plain beat beat-{beat + 1}"
          class.now={now == beat}
          aria-label={describe(layers, beat)}
          disabled={round is none}
          card={round?.hand.card_on(beat)}
          is_on_board
          on.choose={on.choose(beat)}
        >
          for pitch in reverse 0..pitch_count {
            <Cell
              note={Note { beat, pitch }}
              layers={layers}
              verdict={verdict}
              drafter={round?.singer}
              is_offered={picked == pitch}
            />
          }
          <span class="count">"{beat + 1}"</span>
        </Pressable>
      }
    </div>
  </div>
}

view Threads(verdict: Verdict) {
  <svg class="threads" viewBox="0 0 80 60" preserveAspectRatio="none" aria-hidden="true">
    for path in verdict.spoiled.map(thread) { <path class="spoiled" d={path}/> }
    for path in verdict.counted.map(thread) { <path class="counted" d={path}/> }
  </svg>
}

view Cell(note: Note, layers: [Layer], verdict: Verdict?, drafter: Singer?, is_offered: Bool) {
  live voices = voices_on(layers, note.beat).filter(voice => voice.pitch == note.pitch)

  <span class="cell" class.movable={@voices.any(voice => voice.singer == drafter)}>
    if is_offered {
      // A card replaces the drafter's own note on its beat, so it can't clash with that one.
      recorded = layers.filter(layer => layer.singer != drafter)
      <span class="offer" class.sour={is_sour(recorded, note)}></span>
    }
    if not @voices.is_empty() {
      <span
        class="voices"
        class.crowd={@voices.size > 1}
        class.counted={verdict?.counted.any(it => it.notes.has(note)) else false}
        class.sour={is_sour(layers, note)}
      >
        for voice in @voices key voice.singer {
          <span
            class="bead"
            class.draft={voice.singer == drafter}
            style.color={color_of(voice.singer)}
          >
            <b>{name_of(voice.singer).first_bytes(1)}</b>
          </span>
        }
      </span>
    }
    if verdict?.clashes.has(note) else false { <span class="clash">"×"</span> }
  </span>
}

fn describe(layers: [Layer], beat: Beat) -> Text {
  sung = voices_on(layers, beat).map(voice => {
    clashing = if is_sour(layers, Note { beat, pitch: voice.pitch }) { " clashing" } else { "" }
    "{name_of(voice.singer)} {syllable(voice.pitch)}{clashing}"
  })

  "Beat {beat + 1}: {if sung.is_empty() { "silent" } else { sung.join(", ") }}"
}
