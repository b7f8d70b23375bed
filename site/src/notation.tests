// A short way to write layers in tests. A line has a character for each beat, which is the first
// letter of a syllable, or a dot for a rest: "dr....l." is do, re, and la on the seventh beat.
import ./game { Game }
import ./music { Layer, Note }

pub fn notes_of(line: Str) -> List<Note> {
  var notes = List<Note>()
  for beat, letter in line.bytes {
    if "drmfsl".bytes.find(letter) is some(pitch) { notes.push(Note { beat, pitch }) }
  }

  notes
}

pub fn layers_of(lines: [Str]) -> List<Layer> {
  List.filled_by(lines.size, singer => Layer { singer, notes: notes_of(lines[singer]) })
}

// A round is written as its keys: "S4 D7" puts the second card on beat 4, and the third on beat 7.
// This returns the cards and the beats, numbered from 1.
pub fn moves_of(keys: Str) -> List<(Int, Int)> {
  keys.words().list().map(move => {
    (1 + ("ASDFG".bytes.find(move[0]) else panic("that's no card's key")), Int(move[1] - '0'))
  })
}

pub fn play_round(edit game: Game, keys: Str) {
  for (card, beat) in moves_of(keys) { expect game.play(:place(card - 1, beat - 1)) }
  expect game.play(:record)
}

pub fn game_after(deal: Int, rounds: [Text]) -> Game {
  var game = Game(deal)
  for keys in rounds { play_round(edit game, keys) }
  game
}

// Two whole games of deal 16, each named for the song that it ends with. The anthem scores 810, and
// misses only round 3's request, by one.
pub const anthem: List<Text> = [
  "A7 S1 D3 F2", "A6 D3 F2 G4", "A3 S7 D5 F8", "A1 S6 D8 G4", "A5 D1 F3 G2", "A1 S6 F3 G7",
]

// The nocturne's last round has few patterns left in reach.
pub const nocturne: List<Text> = [
  "S4 D7 F2 G1", "A7 D3 F1 G6", "A2 S5 D1 F8", "A4 S3 D6 F7", "A5 S2 D8 F4", "A1 S2 D3 F4",
]

// Four layers that clash on every beat, so that only a do or a la can be in a combination.
pub const mis_and_fas: List<Text> = ["mmff....", "ffmm....", "....mmff", "....ffmm"]
