import test_tabs
import ./scenes { Listener, card, open_third_round }
import ./speaker { Speaker }

with test_tabs, Speaker = Listener {}

test "a card stays on its beat if the beat's key is held a moment too long" {
  tab = open_third_round()
  tab.press("d")
  tab.key_down("3")
  tab.key_repeat("3")
  tab.key_up("3")
  expect tab.name_of(card(3)) == "Card 3: mi, on beat 3"
}
