// A slow model of what some cards can sing, which shares no code with search.stet.
import ./judge { Request, is_met }
import ./music { Layer, Note, Pitch }

pub const three_of_each: List<Pitch> = [0, 0, 0, 1, 1, 1, 2, 2, 2, 3, 3, 3, 4, 4, 4, 5, 5, 5]

// Tries every way to add these cards to `notes`, on beats from `first` on, until there are four.
pub fn can_meet(
  request: Request,
  layers: [Layer],
  cards: [Pitch],
  notes: [Note] = [],
  first: Int = 0,
) -> Bool {
  max_depth 5

  if notes.size == 4 {
    return is_met(request, layers + [Layer { singer: 5, notes }])
  }

  for beat in first..8 {
    for at, pitch in cards {
      if cards[..at].has(pitch) { continue }
      others = cards[..at] + cards[at + 1..]
      placed = notes + [Note { beat, pitch }]
      if can_meet(request, layers, others, notes: placed, first: beat + 1) { return true }
    }
  }

  false
}
