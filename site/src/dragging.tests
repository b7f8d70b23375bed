import test_tabs { BrowserTab, css, open_tab, wait }
import ./notation { anthem }
import ./saves { save_in }
import ./scenes {
  Listener, beat, card, open_third_round, place, place_by_keys, play_rounds, text_of,
}
import ./screens { laptop, open_on, phone, small_phone }
import ./speaker { Speaker }

with test_tabs, Speaker = Listener {}

test "a card is dragged to a beat, to another, and back to the hand" {
  tab = open_third_round()
  tab.drag(card(3), beat(3))
  expect tab.name_of(card(3)) == "Card 3: mi, on beat 3"
  tab.drag(beat(3), beat(8))
  expect tab.name_of(card(3)) == "Card 3: mi, on beat 8"
  tab.drag(beat(8), css("#prompt"))
  expect tab.name_of(card(3)) == "Card 3: mi, in hand" and tab.count(css(".offer")) == 0
  place(tab, [(3, 1)])
  expect tab.name_of(card(3)) == "Card 3: mi, on beat 1"
}

test "a recorded note can't be dragged" {
  tab = open_third_round()
  tab.drag(beat(2), beat(3))
  expect (tab.name_of(beat(2)), tab.name_of(beat(3))) == ("Beat 2: Alba re", "Beat 3: silent")
}

test "a drag ignores a second finger, and goes back if it's interrupted" {
  tab = open_third_round()
  place(tab, [(3, 3)])
  tab.finger_down(beat(3), 40.0, 150.0)
  tab.finger_move(beat(7), 40.0, 150.0)
  tab.finger_down(card(1), 30.0, 30.0, finger: 2)
  expect tab.texts(css(".carried")) == ["mi"]
  tab.cancel_touch()
  expect tab.name_of(card(3)) == "Card 3: mi, on beat 3" and tab.count(css(".carried")) == 0
}

test "a drag that's called off puts its note back, even if the note was picked up first" {
  tab = open_third_round()
  place(tab, [(3, 3)])
  if each(true, false) { tab.click(beat(3)) }
  tab.finger_down(card(3), 30.0, 30.0)
  tab.finger_move(beat(7), 40.0, 150.0)
  expect tab.texts(css(".carried")) == ["mi"]
  if each(true, false) {
    tab.press("escape")
    tab.finger_up()
  } else {
    tab.cancel_touch()
  }

  expect tab.name_of(card(3)) == "Card 3: mi, on beat 3" and tab.count(css(".carried")) == 0
}

type Means = mouse | finger

// Deal 16's first hand is so, do, mi, re, mi.
fn open_for(means: Means) -> BrowserTab {
  open_on(
    if means == :finger { small_phone } else { laptop },
    "/?deal=16",
    has_touch: means == :finger,
  )
}

// A point is in pixels from the window's top left corner.
type Point = (F64, F64)

fn middle_of(tab: BrowserTab, target: Str) -> Point {
  box = tab.bounding_box(target)
  (box.x + box.width / 2.0, box.y + box.height / 2.0)
}

// Presses at a point, moves to each offset from it in turn, and lets go.
fn stroke(tab: BrowserTab, means: Means, start: Point, offsets: [Point]) {
  for step, offset in [(0.0, 0.0)] + offsets.list() {
    page = tab.bounding_box(css("body"))
    (x, y) = (start.0 + offset.0 - page.x, start.1 + offset.1 - page.y)
    match means {
      :mouse => tab.point_at(css("body"), x, y)
      :finger if step == 0 => tab.finger_down(css("body"), x, y)
      :finger => tab.finger_move(css("body"), x, y)
    }

    if means == :mouse and step == 0 { tab.pointer_down() }
  }

  if means == :mouse { tab.pointer_up() } else { tab.finger_up() }
}

// Each card's beat, with a star for the one that's picked.
fn cards_in(tab: BrowserTab) -> Text {
  List
    .filled_by(5, at => {
      name = tab.name_of(card(at + 1))
      place = if name.ends_with("in hand") { "-" } else { name[name.size - 1..] }
      "{place}{if tab.attribute(card(at + 1), "aria-pressed") == "true" { "*" } else { "" }}"
    })
    .join(" ")
}

test "a fifth card that's dragged to an empty beat is refused, and replaces a note on another" {
  tab = open_for(:mouse)
  place_by_keys(tab, anthem[0])
  tab.drag(card(5), beat(5))
  expect cards_in(tab) == "7 1 3 2 -"
  expect text_of(tab, ".notice p")
    == "A layer has four notes. To use this card, put it on a beat that has one of them."
  tab.drag(card(5), beat(7))
  expect cards_in(tab) == "- 1 3 2 7" and tab.name_of(beat(7)) == "Beat 7: Alba mi"
}

test "a click that slips picks a card, picks up a note and replaces one" {
  set_time_limit(120s)
  (means, slip) = each((Means.mouse, 5.0), (Means.finger, 11.0))
  tab = open_for(means)
  stroke(tab, means, middle_of(tab, card(2)), [(slip, 0.0)])
  expect cards_in(tab) == "- -* - - -"
  tab.press("4")
  stroke(tab, means, middle_of(tab, card(2)), [(slip, 0.0)])
  expect cards_in(tab) == "- -* - - -"
  tab.press("escape")
  expect cards_in(tab) == "- 4 - - -"
  place_by_keys(tab, "A6")
  tab.press("d")
  stroke(tab, means, middle_of(tab, css(".beat-6 .bead")), [(slip, 0.0)])
  expect cards_in(tab) == "- 4 6 - -"
}

// Most are at the left or right edge, so that a slip can leave the element.
fn random_point_in(tab: BrowserTab, target: Str) -> Point {
  box = tab.bounding_box(target)
  across = [3.0, box.width / 2.0, box.width - 3.0][Random.below(3)]
  down = 12.0 + (box.height - 24.0) * F64(Random.below(11)) / 10.0
  ((box.x + across).round(), (box.y + down).round())
}

fn random_slip() -> Point {
  (x, y) = [(12.0, 0.0), (0.0, 12.0), (8.0, 8.0), (11.0, 4.0), (2.0, 1.0)][Random.below(5)]
  (if Random.below(2) == 0 { x } else { -x }, if Random.below(2) == 0 { y } else { -y })
}

test "any press that stays within 12 px does just what the key does for where it began" {
  set_time_limit(240s)
  means = each(Means.all)
  (tab, twin) = (open_for(means), open_tab("/?deal=16", browser: "keyboard"))
  for _ in 0..50 {
    (at, number) = (Random.below(5), 1 + Random.below(8))
    (target, key) = if Random.below(2) == 0 {
      (card(at + 1), "{"asdfg"[at..at + 1]}")
    } else {
      (beat(number), "{number}")
    }

    slips = List.filled_by(Random.below(3), _ => random_slip())
    stroke(tab, means, random_point_in(tab, target), slips)
    twin.press(key)
    expect cards_in(tab) == cards_in(twin)
    if Random.below(5) == 0 {
      for it in [tab, twin] { it.press("escape") }
      expect cards_in(tab) == cards_in(twin)
    }
  }
}

test "a press that goes 13 px is a drag, even if it comes back" {
  means = each(Means.all)
  tab = open_for(means)
  place_by_keys(tab, "S4")
  stroke(tab, means, middle_of(tab, card(2)), [(13.0, 0.0), (0.0, 0.0)])
  expect cards_in(tab) == "- - - - -"
}

test "a double tap on a dialog's button doesn't go on to the beat under it" {
  tab = open_for(:finger)
  tab.press("s")
  tab.tap("New game")
  button = middle_of(tab, "Keep my choir")
  tab.tap("Keep my choir")
  stroke(tab, :finger, button, [])
  expect cards_in(tab) == "- -* - - -"
  wait(1s)
  stroke(tab, :finger, button, [])
  expect cards_in(tab) == "- 3 - - -"
}

// The place for a note on a beat, where 1 is do and 6 is la. 0 is the beat's number, below them.
fn place_for(number: Int, row: Int) -> Text { css(".beat-{number} > :nth-child({7 - row})") }

fn scrolled(tab: BrowserTab) -> F64 { -tab.bounding_box(css("body")).y }

test "a swipe up from an empty place in a note's column scrolls, and the picked card stays picked" {
  set_time_limit(120s)
  tab = open_for(:finger)
  place_by_keys(tab, "S4 A6")
  (target, picked) = each((beat(4), "6 -* - - -"), (card(3), "6 4 -* - -"))
  tab.tap(target)
  stroke(tab, :finger, middle_of(tab, place_for(6, 2)), [(0.0, -150.0)])
  expect scrolled(tab) > 0.0 and cards_in(tab) == picked
  tab.press("escape")
  expect cards_in(tab) == "6 4 - - -"
}

test "a finger that goes sideways from an empty place in a note's column carries the note" {
  tab = open_for(:finger)
  place_by_keys(tab, "S7")
  start = middle_of(tab, place_for(7, 5))
  stroke(tab, :finger, start, [(middle_of(tab, beat(2)).0 - start.0, 0.0)])
  expect cards_in(tab) == "- 2 - - -" and scrolled(tab) == 0.0
}

// The whole game as it's saved, and which card is picked.
fn state_of(tab: BrowserTab) -> (Text?, Text) { (save_in(tab), cards_in(tab)) }

// In round 2, Alba has do, re, mi and so on beats 1, 2, 3 and 7. Bruno's are on beats 2, 3 and 6.
fn open_second_round() -> BrowserTab {
  tab = open_for(:finger)
  play_rounds(tab, anthem[..1])
  place_by_keys(tab, "A6 D3 F2")
  tab
}

test "a swipe up or down from anywhere but a placed note scrolls, and does nothing else" {
  set_time_limit(240s)
  tab = open_second_round()
  placed = state_of(tab)
  for _ in 0..24 {
    // Bruno has placed no do, mi or la.
    target = place_for([1, 2, 3, 6][Random.below(4)], [0, 1, 3, 6][Random.below(4)])
    tab.scroll_by(css(".board"), 0.0, 60.0 - scrolled(tab))
    if Random.below(4) > 0 { tab.press(["a", "s", "d", "f", "g"][Random.below(5)]) }
    (before, sounds) = (state_of(tab), Speaker.sing.calls.size)
    down = [-60.0, -30.0, 40.0][Random.below(3)]
    across = down * F64(Random.below(5) - 2) / 3.0
    stroke(tab, :finger, middle_of(tab, target), [(across, down)])
    expect (scrolled(tab) - 60.0) * down < 0.0
    expect state_of(tab) == before and Speaker.sing.calls.size == sounds
    tab.press("escape")
    expect state_of(tab) == placed
  }
}

test "a touch that the browser takes over at any point leaves every card as it was" {
  set_time_limit(240s)
  tab = open_second_round()
  placed = state_of(tab)
  for key in ["escape", "s", "a"] {
    for target in [card(3), card(5), place_for(3, 5), place_for(3, 1), place_for(7, 5)] {
      for across in [5.0, 60.0] {
        tab.press(key)
        before = state_of(tab)
        tab.finger_down(target, 15.0, 12.0)
        tab.finger_move(target, 15.0 - across, 12.0)
        tab.cancel_touch()
        expect state_of(tab) == before
        tab.press("escape")
        expect state_of(tab) == placed
      }
    }
  }
}

test "a finger drags a note down or up off the board, or along it, and the page doesn't scroll" {
  set_time_limit(120s)
  tab = open_on(each(small_phone, phone), "/?deal=16", has_touch: true)
  place_by_keys(tab, "S4")
  (note, board) = (middle_of(tab, css(".beat-4 .bead")), tab.bounding_box(css(".board")))
  (below, above) = (middle_of(tab, card(2)).1 - note.1, board.y - 20.0 - note.1)
  along = middle_of(tab, beat(7)).0 - note.0
  for (path, cards) in [
    ([(0.0, below)].list(), "- - - - -"),
    ([(0.0, above)].list(), "- - - - -"),
    ([(along, 0.0), (0.0, 0.0)].list(), "- 4 - - -"),
    ([(along, 0.0)].list(), "- 7 - - -"),
  ] {
    place_by_keys(tab, "S4")
    stroke(tab, :finger, note, path)
    expect cards_in(tab) == cards and scrolled(tab) == 0.0
  }
}

test "a finger carries any placed note to where it's lifted, whichever way it sets off" {
  set_time_limit(240s)
  tab = open_for(:finger)
  play_rounds(tab, anthem[..1])
  tab.scroll_by(css(".board"), 0.0, 60.0)
  board = tab.bounding_box(css(".beats"))

  // Bruno's re is by itself, and then shares Alba's place. His fa is just above her mi's clash
  // mark.
  for (keys, number, from, row) in [("A6", 1, 6, 2), ("A2", 1, 2, 2), ("F3", 4, 3, 4)] {
    for _ in 0..8 {
      place_by_keys(tab, keys)
      box = tab.bounding_box(place_for(from, row))
      start = (
        box.x + box.width * F64(1 + Random.below(3)) / 4.0,
        box.y + [3.0, box.height / 2.0, box.height - 3.0][Random.below(3)],
      )
      angle = F64(Random.below(12)) * 0.5236
      to = 1 + Random.below(8)
      (y, expected) = match Random.below(3) {
        0 => (board.y - 20.0, "in hand")
        1 => (board.y + board.height + 20.0, "in hand")
        else => (board.y + 50.0, "on beat {to}")
      }

      end = (middle_of(tab, beat(to)).0 - start.0, y - start.1)
      stroke(tab, :finger, start, [(40.0 * angle.cos(), 40.0 * angle.sin()), end])
      expect tab.name_of(card(number)).ends_with(expected) and scrolled(tab) == 60.0
      expect tab.count(css(".carried, .note-card[aria-pressed=true]")) == 0
    }
  }
}

test "a mouse whose card was dealt away from under it doesn't go on to drag with its button up" {
  tab = open_for(:mouse)
  place_by_keys(tab, anthem[0])
  tab.hover(card(5))
  tab.pointer_down()
  tab.press("shift+r")
  tab.point_at(css("h1"), 5.0, 5.0)
  tab.pointer_up()
  for target in [card(1), beat(4)] { tab.hover(target) }
  expect cards_in(tab) == "- - - - -" and tab.count(css(".carried")) == 0
}
