import test_tabs
import ./hand { Card }
import ./judge { Request }
import ./music { Beat }
import ./saves { open_saved, save_in, save_of }
import ./scenes { Listener, open_round, text_of }
import ./speaker { Speaker }

with test_tabs, Speaker = Listener {}

// These are the parts of a game that the first version of the page saved, in round 3 of deal 1.
const alba = `{"singer":0,"notes":[{"beat":0,"pitch":5},{"beat":1,"pitch":3},{"beat":2,"pitch":4},{"beat":3,"pitch":0}]}`
const bruno = `{"singer":1,"notes":[{"beat":3,"pitch":2},{"beat":4,"pitch":1},{"beat":5,"pitch":0},{"beat":6,"pitch":1}]}`
const cards = `[{"pitch":1},{"pitch":5},{"pitch":3},{"pitch":1},{"pitch":1}]`
const stock = "[3,2,4,0,5,0,4,2,0,4,3,5,2]"

const third_round = `{"deal":1,"layers":[`
  + "{alba},{bruno}"
  + `],"tallies":[`
  + `{"request":{"pattern":"leaps","goal":2},"combinations":0,"clashes":0},`
  + `{"request":{"pattern":"thirds","goal":2},"combinations":1,"clashes":0}],`
  + `"round":{"singer":2,"request":{"pattern":"held","goal":3},`
  + `"hand":{"cards":`
  + cards
  + `,"stock":`
  + stock
  + `},"favor":"unused"}}`

// Whether the page sets that game aside, once one part of it has been replaced. Setting it aside
// must lose nothing: the best score stays, and a copy of the save is kept.
fn is_refused(part: Str, replacement: Str) -> Bool {
  expect third_round.contains(part)
  game = third_round.replace(part, replacement)
  tab = open_saved(save_of(game, best_score: 400))
  is_set_aside = tab.is_visible("Begin")
  if is_set_aside {
    tab.click("Begin")
    expect save_in(tab) is some(text) and text.contains(`"best_score":400`)
    expect tab.stored_keys(:local).any(key => tab.stored(:local, key)?.contains(game) else false)
  }

  tab.close()
  is_set_aside
}

fn cards_on(beats: [Beat?]) -> Text { json.encode(beats.map(beat => Card { pitch: 1, beat })) }

test "a game that an earlier version saved can be played on" {
  tab = open_saved(save_of(third_round))
  expect text_of(tab, "#round, #score") == "Round 3 of 6 | Score 10"
  tab.click("Gamble on a redraw")
  expect text_of(tab, ".note-card strong") == "fa | mi | so | do"
}

test "a saved hand has enough cards to finish a layer, and to redraw" {
  expect is_refused(cards, cards_on([none, none]))
  expect is_refused(cards, cards_on([none, none, none, none, none, none]))
  expect is_refused(stock, "[]")
  expect is_refused(stock, "[3,2,4]")
}

test "a saved hand has at most four cards placed, on different beats" {
  expect is_refused(cards, cards_on([2, 2, 2, 2, 2]))
  expect is_refused(cards, cards_on([2, none, none, none, 2]))
  expect is_refused(cards, cards_on([0, 1, 2, 3, 4]))
  expect not is_refused(cards, cards_on([0, 1, none, 3, 4]))
}

test "a saved game has one layer for each past singer, in order" {
  expect is_refused(bruno, alba)
  expect is_refused(bruno, "{bruno},{bruno}")
  expect is_refused("{alba},{bruno}", alba)
  expect is_refused("{alba},{bruno}", "{bruno},{alba}")
  expect not is_refused("{alba},{bruno}]", alba + `],"erased":1`)
}

test "a saved layer has four notes, on four beats" {
  last_note = `,{"beat":6,"pitch":1}`
  expect is_refused(last_note, "")
  expect is_refused(last_note, last_note + `,{"beat":7,"pitch":3}`)
  expect is_refused(last_note, `,{"beat":3,"pitch":5}`)
}

test "a saved round agrees with the redraw or erasure that it has used" {
  expect is_refused("unused", "redrew")
  expect is_refused("unused", "erased")
  expect is_refused(cards, cards_on([none, none, none, none]))
}

// The page draws a diamond for each combination that's asked for, so a huge goal would hang it.
test "a saved game's goal and counts are ones that a round could have" {
  expect is_refused(`"goal":3`, `"goal":5000`)
  expect is_refused(`"combinations":1`, `"combinations":5000`)
  expect is_refused(`"clashes":0`, `"clashes":5000`)
}

test "a saved request isn't one that the layers meet, or would after an erasure" {
  // Bruno sings two falling pairs.
  expect is_refused(`"held","goal":3`, `"falling","goal":2`)
  expect not is_refused(`"held","goal":3`, `"falling","goal":3`)

  // Bruno spoils one of Alba's two rising pairs.
  tab = open_round(["dr..fs..", "s..d.l.l"], Request { pattern: :rising, goal: 2 })
  expect tab.is_visible("Begin")
}

test "the best score outlasts a game that's set aside" {
  tab = open_saved(save_of(`{"deal":"what"}`, best_score: 400))
  tab.click("Begin")
  expect save_in(tab) is some(text) and text.contains(`"best_score":400`)
}

test "a saved set list has six patterns, and those to come repeat nothing" {
  start = `"deal":1,"listed":["leaps","thirds",`
  expect not is_refused(`"deal":1,`, start + `"echoes","arches","chords","unison"],`)
  expect is_refused(`"deal":1,`, start + `"echoes","arches","chords"],`)
  expect is_refused(`"deal":1,`, start + `"echoes","arches","chords","arches"],`)
  expect is_refused(`"deal":1,`, start + `"echoes","arches","chords","held"],`)
}

test "a saved game has eased no round that's still to come" {
  expect not is_refused(`"deal":1,`, `"deal":1,"eased":2,`)
  expect is_refused(`"deal":1,`, `"deal":1,"eased":3,`)
}
