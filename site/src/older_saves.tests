// What earlier versions of the page saved. It's fixed text, since the point is that today's code
// didn't write it. session.tests has a game of the very first version, in parts that it can damage.

// The game that the last version without set lists saved after the first four rounds of `nocturne`.
pub const older_nocturne = `{"deal":16,"layers":[`
  + `{"singer":0,"notes":[{"beat":3,"pitch":0},{"beat":6,"pitch":2},{"beat":1,"pitch":1},{"beat":0,"pitch":2}]},`
  + `{"singer":1,"notes":[{"beat":6,"pitch":1},{"beat":2,"pitch":4},{"beat":0,"pitch":3},{"beat":5,"pitch":3}]},`
  + `{"singer":2,"notes":[{"beat":1,"pitch":0},{"beat":4,"pitch":2},{"beat":0,"pitch":3},{"beat":7,"pitch":1}]},`
  + `{"singer":3,"notes":[{"beat":3,"pitch":2},{"beat":2,"pitch":3},{"beat":5,"pitch":3},{"beat":6,"pitch":4}]}],`
  + `"tallies":[{"request":{"pattern":"rising","goal":2},"combinations":0,"clashes":0},`
  + `{"request":{"pattern":"leaps","goal":2},"combinations":1,"clashes":2},`
  + `{"request":{"pattern":"echoes","goal":3},"combinations":0,"clashes":3},`
  + `{"request":{"pattern":"arches","goal":2},"combinations":0,"clashes":4}],`
  + `"round":{"singer":4,"request":{"pattern":"chords","goal":1},`
  + `"hand":{"cards":[{"pitch":0},{"pitch":1},{"pitch":4},{"pitch":4},{"pitch":5}],`
  + `"stock":[0,1,1,3,4,2,3,3,2,5,0,5,2]},"favor":"unused"}}`

// The rest are from `anthem`.
const listed = `"listed":["rising","thirds","leaps","cascades","unison","ladders"]`

const two_layers = `{"singer":0,"notes":[{"beat":6,"pitch":4},{"beat":0,"pitch":0},{"beat":2,"pitch":2},{"beat":1,"pitch":1}]},`
  + `{"singer":1,"notes":[{"beat":5,"pitch":1},{"beat":2,"pitch":4},{"beat":1,"pitch":3},{"beat":3,"pitch":3}]}`

const six_layers = two_layers
  + `,{"singer":2,"notes":[{"beat":2,"pitch":0},{"beat":6,"pitch":2},{"beat":4,"pitch":3},{"beat":7,"pitch":1}]},`
  + `{"singer":3,"notes":[{"beat":0,"pitch":2},{"beat":5,"pitch":3},{"beat":7,"pitch":3},{"beat":3,"pitch":1}]},`
  + `{"singer":4,"notes":[{"beat":4,"pitch":0},{"beat":0,"pitch":4},{"beat":2,"pitch":4},{"beat":1,"pitch":5}]},`
  + `{"singer":5,"notes":[{"beat":0,"pitch":2},{"beat":5,"pitch":3},{"beat":2,"pitch":0},{"beat":6,"pitch":0}]}`

const two_tallies = `{"request":{"pattern":"rising","goal":2},"combinations":2,"clashes":0},`
  + `{"request":{"pattern":"thirds","goal":2},"combinations":2,"clashes":0}`

// A whole save from before the third record, with four cards placed. The last version without
// easing wrote just this, and so did the last without a backup.
pub const older_anthem_round =
  "\{\"game\":\{\"deal\":16,\"layers\":[{two_layers}],\"tallies\":[{two_tallies}],"
    + `"round":{"singer":2,"request":{"pattern":"leaps","goal":5},"hand":{"cards":[{"pitch":0,"beat":2},`
    + `{"pitch":2,"beat":6},{"pitch":3,"beat":4},{"pitch":1,"beat":7},{"pitch":2}],`
    + `"stock":[1,1,4,2,0,4,5,3,4,3,5,0,5]},"favor":"unused"},`
    + listed
    + `},"best_score":0,"saved_song":[]}`

// What the last version without a backup saved at the end of that game.
pub fn older_anthem_finale(is_song_saved: Bool) -> Text {
  "\{\"game\":\{\"deal\":16,\"layers\":[{six_layers}],\"tallies\":[{two_tallies},"
    + `{"request":{"pattern":"leaps","goal":5},"combinations":4,"clashes":0},`
    + `{"request":{"pattern":"cascades","goal":3},"combinations":6,"clashes":0},`
    + `{"request":{"pattern":"arches","goal":10},"combinations":12,"clashes":0},`
    + `{"request":{"pattern":"ladders","goal":9},"combinations":9,"clashes":0}],`
    + listed
    + `},"best_score":810,"saved_song":[`
    + (if is_song_saved { six_layers } else { "" })
    + "]}"
}
