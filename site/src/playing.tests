import test_tabs { css, open_tab }
import ./judge { Request }
import ./scenes {
  Listener, beat, card, open_round, open_third_round, place, place_by_keys, text_of,
}
import ./screens { laptop, open_on }
import ./speaker { Speaker }

with test_tabs, Speaker = Listener {}

test "earlier layers are drawn and judged under the new request" {
  tab = open_third_round()
  expect tab.name_of(beat(1)) == "Beat 1: Alba do, Bruno so"
  expect tab.name_of(beat(3)) == "Beat 3: silent"
  expect tab.name_of(beat(6)) == "Beat 6: Alba so clashing, Bruno la clashing"

  // A beat's cells run from la at the top down to do.
  expect text_of(tab, ".beat-1 .cell:nth-child(2) .bead") == "B"
  expect text_of(tab, ".beat-1 .cell:nth-child(6) .counted .bead") == "A"
  expect tab.count(css(".clash")) == 1 and tab.count(css(".beat-6 .cell:nth-child(2) .clash")) == 1
  expect tab.attribute(css("path.counted"), "d") == "M5 55 L15 45"
  expect tab.attribute(css("path.spoiled"), "d") == "M45 25 L55 15"
  expect text_of(tab, "#progress") == "1 sung, 3 asked for"
  expect text_of(tab, ".reckoning dd") == "10 | 0 | −10 | 0"
}

test "recording scores what was shown, and the layer stays in the next round" {
  tab = open_third_round()
  place(tab, [(3, 3), (4, 7), (1, 1)])
  expect tab.is_disabled("Record Clio's layer")
  expect text_of(tab, "#prompt") == "Clio needs 1 more note."
  place(tab, [(5, 2)])
  expect text_of(tab, ".reckoning dd") == "40 | 50 | −10 | 80"
  tab.double_click("Record Clio's layer")
  expect tab.is_visible("Request met. Clio joins the choir with 80 points.")
  expect text_of(tab, "#round, #score") == "Round 4 of 6 | Score 220"
  expect tab.name_of(beat(2)) == "Beat 2: Alba re, Clio la"
}

test "a new note can spoil an old combination, and the board marks that place first" {
  tab = open_third_round()
  tab.click(card(3))
  expect text_of(tab, ".beat:has(.offer.sour) .count") == "2 | 5"
  tab.click(beat(2))
  expect text_of(tab, ".reckoning dd") == "0 | 0 | −20 | 0"
}

test "a placed note can be moved, but a recorded one can't" {
  tab = open_third_round()
  place(tab, [(3, 3)])
  tab.click(beat(3))
  tab.click(beat(7))
  expect (tab.name_of(beat(3)), tab.name_of(beat(7))) == ("Beat 3: silent", "Beat 7: Clio mi")
  tab.click(beat(2))
  expect tab.is_visible("Pick a card first, and then a beat.")
  expect tab.name_of(beat(2)) == "Beat 2: Alba re"
}

test "a fifth note is refused, with a reason" {
  tab = open_third_round()
  place(tab, [(1, 1), (2, 2), (3, 3), (4, 4), (5, 7)])
  expect tab.name_of(card(5)) == "Card 5: la, in hand"
  expect tab.has_text(css(".notice"), "A layer has four notes.")
}

test "a combination over the end of the loop leaves on the right and comes back on the left" {
  tab = open_round(["r..l.l.d"], Request { pattern: :rising, goal: 2 })
  expect tab.attribute(css("path.counted"), "d") == "M75 55 L85 45 M-5 55 L5 45"
}

test "a game survives a reload, and two tabs play the same one" {
  tab = open_third_round()
  place(tab, [(3, 3)])
  tab.reload()
  other = open_tab("/")
  tab.click(card(1))
  place(other, [(4, 7)])
  expect text_of(tab, "#prompt") == "Clio needs 2 more notes."
  expect other.name_of(beat(3)) == "Beat 3: Clio mi"
}

test "a round can be played with the keys that the help lists" {
  tab = open_third_round()
  for key in ["shift+r", "d", "3", "f", "7", "s", "escape", "4", "a", "1", "g", "2"] {
    tab.press(key)
  }

  expect text_of(tab, ".note-card.placed small") == "on beat 1 | on beat 3 | on beat 7 | on beat 2"
  tab.click("How to play")
  expect tab.has_text(css("dialog"), "The set list shows each round's pattern")
  tab.press("shift+r")
  tab.click("Close")
  expect text_of(tab, "#score") == "Score 140"
  tab.press("shift+r")
  tab.press("p")
  expect text_of(tab, "#score, #play") == "Score 220 | Listen"
}

test "the request's picture, its diamonds and the cards are drawn from the round" {
  tab = open_round([".m.m..ld"], Request { pattern: :echoes, goal: 3 })
  expect tab.attribute(css(".request .diagram .thread"), "d") == "M5 55 Q15 46 25 55"
  expect tab.attribute(css("path.counted"), "d") == "M15 35 Q25 26 35 35"
  expect (tab.count(css(".pips .lit")), tab.count(css(".pips i"))) == (1, 3)
  expect tab.attribute(css("#card-1 circle"), "cy") == "58"
  expect tab.attribute(css("#card-5 circle"), "cy") == "8"
}

test "no place is marked as a clash with the note that a card would replace" {
  tab = open_third_round()
  place(tab, [(2, 7)])
  tab.click(card(3))
  expect text_of(tab, ".beat:has(.offer.sour) .count") == "2 | 5"
}

test "a card stays lifted while the mouse is on its lower edge" {
  set_time_limit(120s)
  open_third_round().close()
  tab = open_on(laptop, "/")
  box = tab.bounding_box(card(2))
  tab.point_at(card(2), 30.0, box.height - 1.0)
  expect tab.bounding_box(card(2)).y < box.y
}

test "the prompt and the favors' terms lead a new player through the first round" {
  tab = open_tab("/?deal=16")
  expect text_of(tab, "#prompt") == "Give Alba four notes to sing. Pick a card, and then a beat."
  expect tab.is_disabled("Erase a layer")
    and text_of(tab, "#erase-terms") == "Nothing is recorded yet."
  tab.press("a")
  expect text_of(tab, "#prompt") == "Choose a beat for so. Notes a step apart on one beat clash."
  tab.press("7")
  place_by_keys(tab, "S1 D3 F2")
  expect text_of(tab, "#prompt")
    == "Move the notes if you like. Once recorded, Alba sings them in every round."
  expect tab.is_disabled("Gamble on a redraw")
  expect text_of(tab, "#redraw-terms") == "Take back a note to redraw it."
}
