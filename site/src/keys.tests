import test_tabs { css, open_tab }
import ./scenes { Listener, card, open_third_round, place }
import ./speaker { Speaker }

with test_tabs, Speaker = Listener {}

test "a card stays on its beat if the beat's key is held a moment too long" {
  tab = open_third_round()
  tab.press("d")
  tab.key_down("3")
  tab.key_repeat("3")
  tab.key_up("3")
  expect tab.name_of(card(3)) == "Card 3: mi, on beat 3"
}

test "holding any shortcut does just what its first press did" {
  key = each(commands().map(command => command.keys))
  tab = open_third_round()
  place(tab, [(1, 1), (2, 2), (3, 3)])
  if each(true, false) { tab.click(card(4)) } else { place(tab, [(4, 4)]) }
  (modifier, rest) = key.cut('+')
  held = rest else key
  if rest is not none { tab.key_down(modifier) }
  tab.key_down(held)
  after_press = (tab.screen(), Speaker.sing.calls.size)
  for _ in 0..2 {
    tab.key_repeat(held)
    expect (tab.screen(), Speaker.sing.calls.size) == after_press
  }
}

test "Escape puts a note back on its beat, and leaves a card from the hand there" {
  tab = open_tab("/?deal=16")
  for key in ["s", "4", "4", "escape"] { tab.press(key) }
  expect tab.name_of(card(2)) == "Card 2: do, on beat 4"
  expect tab.count(css(".note-card[aria-pressed=true]")) == 0
  for key in ["a", "escape"] { tab.press(key) }
  expect tab.name_of(card(1)) == "Card 1: so, in hand"
  expect tab.name_of(card(2)) == "Card 2: do, on beat 4"
  expect tab.count(css(".note-card[aria-pressed=true]")) == 0
}
