// The redraw and the erasure, on the page.
import test_tabs { BrowserTab, css, open_tab }
import ./notation { anthem }
import ./scenes { Listener, beat, card, erase, open_third_round, place, play_rounds, text_of }
import ./speaker { Speaker }

with test_tabs, Speaker = Listener {}

test "a redraw swaps the unplaced cards for one fewer, and a reload doesn't undo it" {
  tab = open_third_round()
  place(tab, [(3, 3), (4, 7)])
  tab.click(card(5))
  expect tab.has_text(css("#redraw-terms"), "your 3 unplaced cards for 2 that")
  tab.click("Gamble on a redraw")
  expect text_of(tab, "#prompt") == "Clio needs 2 more notes."
  tab.reload()
  expect text_of(tab, ".note-card strong") == "mi | so | fa | fa"
  expect tab.name_of(beat(7)) == "Beat 7: Clio so"
  expect tab.is_disabled("Gamble on a redraw") and tab.is_disabled("Erase a layer")
}

test "erasing a layer does what its preview showed" {
  tab = open_third_round()
  tab.click("Erase a layer")
  expect tab.has_text(css("#erase-effect"), "You have 1 combination and 1 clash.")
  expect text_of(tab, "#erase-effect b") == "0 combinations and 0 clashes"
  tab.click("Bruno")
  expect text_of(tab, "#erase-effect b") == "2 combinations and 0 clashes"
  expect text_of(tab, "dialog .bead") == "A | A | A | A"
  tab.click("Erase Bruno for good")
  expect text_of(tab, ".bead") == "A | A | A | A"
  expect text_of(tab, ".reckoning dd") == "20 | 0 | 0 | 20"
  expect text_of(tab, "#score, .choir .erased p") == "Score 140 | Bruno erased"
  expect tab.is_disabled("Gamble on a redraw") and tab.is_disabled("Erase a layer")
}

test "the first singer is chosen to begin with" {
  tab = open_third_round()
  tab.click("Erase a layer")
  tab.click("Erase Alba for good")
  expect text_of(tab, ".bead, .choir .erased p") == "Alba erased | B | B | B | B"
}

test "thinking better of an erasure costs nothing" {
  tab = open_third_round()
  tab.click("Erase a layer")
  if each(true, false) { tab.press("escape") } else { tab.click("Keep everyone") }
  expect tab.count(css(".bead")) == 8
  expect tab.is_enabled("Gamble on a redraw") and tab.is_enabled("Erase a layer")
}

test "an erasure's preview counts the notes being placed" {
  tab = open_third_round()
  place(tab, [(4, 7)])
  tab.click("Erase a layer")
  expect text_of(tab, "#erase-effect b") == "1 combination and 0 clashes"
}

// The terms under the redraw's button and the erasure's, each marked if its button is disabled.
fn terms(tab: BrowserTab) -> List<Text> {
  [("Gamble on a redraw", "#redraw-terms"), ("Erase a layer", "#erase-terms")].map(
    ((button, small)) => {
      "{if tab.is_disabled(button) { "(disabled) " } else { "" }}{text_of(tab, small)}"
    }
  )
}

test "after a redraw, both buttons say why they're disabled" {
  tab = open_tab("/?deal=16")
  play_rounds(tab, anthem[..1])
  tab.click("Gamble on a redraw")
  expect terms(tab)
    == ["(disabled) You've had this round's redraw.", "(disabled) Not in a round when you redraw."]
}

test "after an erasure they say why too, and the next round brings back only the redraw" {
  tab = open_tab("/?deal=16")
  play_rounds(tab, anthem[..1])
  erase(tab, "Alba")
  expect terms(tab) == ["(disabled) Not in a round when you erase.", "(disabled) You erased Alba."]
  play_rounds(tab, anthem[1..2])
  expect terms(tab) == [
    "Swap your 5 unplaced cards for 4 that you must sing. Once a round.",
    "(disabled) You erased Alba.",
  ]
}
