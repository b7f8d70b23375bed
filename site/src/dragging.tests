import test_tabs { css }
import ./scenes { Listener, beat, card, open_third_round, place }
import ./speaker { Speaker }

with test_tabs, Speaker = Listener {}

test "a card is dragged to a beat, to another, and back to the hand" {
  tab = open_third_round()
  tab.drag(card(3), beat(3))
  expect tab.name_of(card(3)) == "Card 3: mi, on beat 3"
  tab.drag(beat(3), beat(8))
  expect tab.name_of(card(3)) == "Card 3: mi, on beat 8"
  tab.drag(beat(8), css("#prompt"))
  expect tab.name_of(card(3)) == "Card 3: mi, in hand" and tab.count(css(".offer")) == 0
  place(tab, [(3, 1)])
  expect tab.name_of(card(3)) == "Card 3: mi, on beat 1"
}

test "a recorded note can't be dragged" {
  tab = open_third_round()
  tab.drag(beat(2), beat(3))
  expect (tab.name_of(beat(2)), tab.name_of(beat(3))) == ("Beat 2: Alba re", "Beat 3: silent")
}

test "a drag ignores a second finger, and goes back if it's interrupted" {
  tab = open_third_round()
  place(tab, [(3, 3)])
  tab.finger_down(beat(3), 40.0, 150.0)
  tab.finger_move(beat(7), 40.0, 150.0)
  tab.finger_down(card(1), 30.0, 30.0, finger: 2)
  expect tab.texts(css(".carried")) == ["mi"]
  tab.cancel_touch()
  expect tab.name_of(card(3)) == "Card 3: mi, on beat 3" and tab.count(css(".carried")) == 0
}

test "a drag that's called off puts its note back, even if the note was picked up first" {
  tab = open_third_round()
  place(tab, [(3, 3)])
  if each(true, false) { tab.click(beat(3)) }
  tab.finger_down(card(3), 30.0, 30.0)
  tab.finger_move(beat(7), 40.0, 150.0)
  expect tab.texts(css(".carried")) == ["mi"]
  if each(true, false) {
    tab.press("escape")
    tab.finger_up()
  } else {
    tab.cancel_touch()
  }

  expect tab.name_of(card(3)) == "Card 3: mi, on beat 3" and tab.count(css(".carried")) == 0
}
