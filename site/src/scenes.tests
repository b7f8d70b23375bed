// Opens the page on a game that's laid out by hand, so that a test can work out its answers.
import json
import test_tabs { BrowserTab, css }
import ./hand { Hand }
import ./judge { Request, Tally }
import ./music { Voice }
import ./notation { layers_of, moves_of, notes_of }
import ./patterns { Pattern }
import ./saves { open_saved, save_of }
import ./speaker { Speaker }

// This takes the place of the loudspeaker, so that a test needs no real browser.
pub data Listener {}

pub Listener is Speaker {
  fn wake(self) {}
  fn prepare(self, _voices: [Voice]) {}
  fn sing(self, _voices: [Voice], _delay: Duration) {}
}

// Every earlier round of a scene met its request, and scored 20 + 50 points if that was for pairs.
fn past_round(pattern: Pattern) -> Tally {
  Tally { request: Request { pattern, goal: 2 }, combinations: 2, clashes: 0 }
}

// A redraw gives only fa. `listed` is the set list, which the past rounds have followed. Without
// one, the game is saved as it was before there were any.
pub fn open_round(
  lines: [Str],
  request: Request,
  cards: Str = "drmsl",
  listed: List<Pattern>? = none,
) -> BrowserTab {
  hand = Hand((notes_of(cards) + notes_of("ffff")).map(note => note.pitch))
  game = json.fill(
    `{"deal":1,"listed":?,"layers":?,"tallies":?,"round":{"singer":?,"request":?,"hand":?,"favor":"unused"}}`,
    listed,
    layers_of(lines),
    List.filled_by(lines.size, round => past_round(listed?.get(round) else :leaps)),
    lines.size,
    request,
    hand,
  )
  open_saved(save_of(game))
}

// Round 4 is listed as Three in unison, and Alba and Bruno have no note in common.
pub fn open_before_unison() -> BrowserTab {
  listed: List<Pattern> = [:leaps, :thirds, :rising, :unison, :ladders, :chords]
  open_round(["d.m.s.l.", ".s.s.d.m"], Request { pattern: :rising, goal: 2 }, listed: listed)
}

// Dario's first four cards can put a mi and a fa on the last four beats, as the others have
// already.
pub fn open_before_deadlock() -> BrowserTab {
  listed: List<Pattern> = [:leaps, :held, :echoes, :arches, :ladders, :chords]
  lines = ["mmff....", "ffmm....", "....mmff"]
  open_round(lines, Request { pattern: :arches, goal: 1 }, cards: "ffmml", listed: listed)
}

// In round 3, Alba's do and re make a rising pair, and Bruno's la spoils her fa and so.
pub fn open_third_round() -> BrowserTab {
  open_round(["dr..fs..", "s..d.l.l"], Request { pattern: :rising, goal: 3 })
}

// Plays the last round, in which Bruno is erased and Finn makes one unison of the two asked for.
pub fn open_finale() -> BrowserTab {
  lines = ["d.m.s.m.", "l.l.l.l.", "d..r.f.s", ".r..s.sm", "s.d..l.d"]
  tab = open_round(lines, Request { pattern: :unison, goal: 2 })
  erase(tab, "Bruno")
  place(tab, [(5, 2), (3, 3), (2, 4), (4, 5)])
  tab.click("Record Finn's layer")
  tab
}

// Cards, rounds and beats are numbered from 1, as they are on the page.
pub fn card(number: Int) -> Text { css("#card-{number}") }
pub fn entry(number: Int) -> Text { css("#entry-{number} .entry") }
pub fn beat(number: Int) -> Text { css(".beat-{number}") }

pub fn place(tab: BrowserTab, moves: [(Int, Int)]) {
  for (from, to) in moves {
    tab.click(card(from))
    tab.click(beat(to))
  }
}

pub fn place_by_keys(tab: BrowserTab, keys: Str) {
  for (from, to) in moves_of(keys) {
    tab.press("asdfg"[from - 1..from])
    tab.press("{to}")
  }
}

// Plays each round by its keys, and records it.
pub fn play_rounds(tab: BrowserTab, rounds: [Text]) {
  for keys in rounds {
    place_by_keys(tab, keys)
    tab.press("shift+r")
  }
}

pub fn erase(tab: BrowserTab, singer: Str) {
  tab.click("Erase a layer")
  tab.click(singer)
  tab.click("Erase {singer} for good")
}

pub fn text_of(tab: BrowserTab, selector: Str) -> Text { tab.texts(css(selector)).join(" | ") }
