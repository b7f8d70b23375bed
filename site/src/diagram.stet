// A pattern's picture.
import ./patterns { Pattern }
import ./threads { thread, x_of, y_of }

pub view Diagram(pattern: Pattern) {
  example = patterns.places(pattern)[0]
  right = example.notes.map(note => x_of(note.beat)).max() else return
  top = example.notes.map(note => y_of(note.pitch)).min() else return

  // The first place of every pattern starts on the first beat and touches the lowest line.
  <svg
    class="diagram"
    viewBox="{(x_of(0) + right) / 2 - 28} {(y_of(0) + top) / 2 - 28} 56 56"
    aria-hidden="true"
  >
    for pitch in -3..5 { <path class="line" d="M-30 {y_of(pitch)} H50"/> }
    <path class="thread" d={thread(example)}/>
    for at, note in example.notes key at {
      for voice in 0..pattern.voices {
        <circle
          cx={x_of(note.beat) + 3 * (2 * voice + 1 - pattern.voices)}
          cy={y_of(note.pitch)}
          r="3.8"
        />
      }
    }
  </svg>
}
