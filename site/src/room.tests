// The request, the set list, the board and the cards' names have to be in view together.
import test_tabs { BrowserTab, css }
import ./judge { Request }
import ./notation { anthem }
import ./patterns { Pattern }
import ./scenes { Listener, entry, open_round, place_by_keys, play_rounds, text_of }
import ./screens { Screen, laptop, open_on, phone, screens, small_phone }
import ./speaker { Speaker }

with test_tabs, Speaker = Listener {}

const parts =
  ".top, .request, .entry, #warning strong, .look, .board, .notice p, #prompt, .note-card strong"

// Each part is within the screen, and no two overlap. Nor does an entry's text spill out of it.
fn expect_room(tab: BrowserTab, screen: Screen) {
  boxes = tab.bounding_boxes(css(parts))
  expect boxes.size >= 16 and not tab.overflows_horizontally(css("html"))
  for at, box in boxes {
    expect 0.0 <= box.x and box.x + box.width <= F64(screen.width)
    expect 0.0 <= box.y and box.y + box.height <= F64(screen.height)
    expect boxes[..at].filter(other => other.overlaps(box)) == []
  }

  for number in 1..=6 { expect not tab.overflows_horizontally(entry(number)) }
}

// Plays by the keys, since a click would scroll to its target.
fn press_all(tab: BrowserTab, keys: Str) {
  for key in keys.words() { tab.press(key) }
}

// On a phone, the button that eases a request is below the fold.
fn scroll_to_top(tab: BrowserTab) { tab.scroll_by(css("#record"), 0.0, -2000.0) }

test "there's room in every round of a game, whichever entry is chosen" {
  set_time_limit(180s)
  screen = each(screens)
  tab = open_on(screen, "/?deal=16")
  for round in 1..=6 {
    expect_room(tab, screen)
    board = tab.bounding_box(css(".board"))
    for later in round + 1..=if round == 1 { 6 } else { round } {
      tab.click(entry(later))
      expect_room(tab, screen)
      expect tab.bounding_box(css(".board")) == board
    }

    play_rounds(tab, ["A1 S2 D3 F4"])
  }
}

// This has the longest descriptions, and every line that a card or the list can add.
test "there's room for a stand-in that no cards can meet, a warning, a look and a message at once" {
  set_time_limit(180s)
  screen = each(screens)
  listed: List<Pattern> = [:leaps, :held, :echoes, :unison, :ladders, :chords]
  lines = ["mmff....", "ffmm....", "....mmff"]
  open_round(lines, Request { pattern: :arches, goal: 12 }, cards: "ffmml", listed: listed).close()
  tab = open_on(screen, "/")
  cards = tab.bounding_box(css(".cards"))
  tab.click(entry(6))
  press_all(tab, "a 5 s 6 d 7 f 8 g 1")
  expect tab.count(css(".stand-in, .unsingable, #warning strong, .look strong, .notice p")) == 5
  expect_room(tab, screen)
  expect tab.bounding_box(css(".cards")) == cards

  // The card can say "Eased" as well.
  tab.click("Ease the request")
  scroll_to_top(tab)
  expect tab.count(css(".eased, .stand-in, .unsingable, #warning strong, .look strong")) == 5
  expect_room(tab, screen)
  expect tab.bounding_box(css(".cards")) == cards
}

test "a finger or a key eases the request, and that moves nothing out of view" {
  set_time_limit(180s)
  (screen, means) =
    each((small_phone, "finger"), (small_phone, "enter"), (phone, "finger"), (laptop, "space"))
  tab = open_on(screen, "/?deal=16", has_touch: true)
  play_rounds(tab, anthem[..2])
  place_by_keys(tab, anthem[2])
  before = tab.bounding_boxes(css(".request, .set-list, .board, .cards, #record"))
  if means == "finger" {
    tab.tap("Ease the request")
  } else {
    tab.focus("Erase a layer")
    tab.press("tab")
    tab.press(means)
  }

  scroll_to_top(tab)
  expect text_of(tab, "#progress, .eased") == "4 sung, 4 asked for | Eased"
  expect_room(tab, screen)
  expect tab.bounding_boxes(css(".request, .set-list, .board, .cards, #record")) == before
  (request, mark) = (tab.bounding_box(css(".request")), tab.bounding_box(css(".eased")))
  expect mark.x + mark.width <= request.x + request.width
  expect mark.y + mark.height <= request.y + request.height
  expect not mark.overlaps(tab.bounding_box(css("#progress")))

  // The keys still work, though the button that had the focus is disabled.
  tab.press("shift+r")
  expect text_of(tab, "#score") == "Score 230"
}

test "on a short phone, the choir comes between the Record button and the remedies" {
  tab = open_on(small_phone, "/?deal=16")
  tops = [css("#record"), css(".choir"), "Gamble on a redraw", css(".reckoning")].map(
    it => tab.bounding_box(it).y
  )
  expect tops[0] < tops[1] < tops[2] < tops[3]
}
