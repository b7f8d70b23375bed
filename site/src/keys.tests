import test_tabs { css, open_tab }
import ./saves { save_in }
import ./scenes { Listener, beat, card, open_third_round, place, text_of }
import ./speaker { Speaker }

with test_tabs, Speaker = Listener {}

test "a card stays on its beat if the beat's key is held a moment too long" {
  tab = open_third_round()
  tab.press("d")
  tab.key_down("3")
  tab.key_repeat("3")
  tab.key_up("3")
  expect tab.name_of(card(3)) == "Card 3: mi, on beat 3"
}

test "holding any shortcut does just what its first press did" {
  key = each(commands().map(command => command.keys))
  tab = open_third_round()
  place(tab, [(1, 1), (2, 2), (3, 3)])
  if each(true, false) { tab.click(card(4)) } else { place(tab, [(4, 4)]) }
  (modifier, rest) = key.cut('+')
  held = rest else key
  if rest is not none { tab.key_down(modifier) }
  tab.key_down(held)
  after_press = (tab.screen(), Speaker.sing.calls.size)
  for _ in 0..2 {
    tab.key_repeat(held)
    expect (tab.screen(), Speaker.sing.calls.size) == after_press
  }
}

test "Escape puts a note back on its beat, and leaves a card from the hand there" {
  tab = open_tab("/?deal=16")
  for key in ["s", "4", "4", "escape"] { tab.press(key) }
  expect tab.name_of(card(2)) == "Card 2: do, on beat 4"
  expect tab.count(css(".note-card[aria-pressed=true]")) == 0
  for key in ["a", "escape"] { tab.press(key) }
  expect tab.name_of(card(1)) == "Card 1: so, in hand"
  expect tab.name_of(card(2)) == "Card 2: do, on beat 4"
  expect tab.count(css(".note-card[aria-pressed=true]")) == 0
}

test "however any card is picked up, Escape leaves the game as it was" {
  tab = open_third_round()
  moves = [(1, 8), (2, 1), (4, 6), (5, 3)][..each(2, 4)]
  place(tab, moves)
  before = (save_in(tab), text_of(tab, "main"))
  for number in 1..=5 {
    home = moves.first_where(move => move.0 == number)?.1
    for way in 0..if home is none { 2 } else { 4 } {
      match (way, home) {
        (2, some(to)) => tab.press("{to}")
        (3, some(to)) => tab.click(beat(to))
        (0, _) => tab.press(card_keys[number - 1])
        else => tab.click(card(number))
      }

      expect tab.attribute(card(number), "aria-pressed") == "true"
      for _ in 0..2 {
        tab.press("escape")
        expect (save_in(tab), text_of(tab, "main")) == before
      }
    }
  }
}

test "a note is still taken back by choosing its card again, or another, and Escape leaves it so" {
  tab = open_third_round()
  for key in each("d 3 3 d", "d 3 d d", "d 3 3 a").words() { tab.press(key) }
  expect tab.name_of(card(3)) == "Card 3: mi, in hand"
  tab.press("escape")
  expect tab.count(css(".note-card.placed")) == 0
}

test "a Shift+R that records nothing leaves a note picked, so Escape puts it back" {
  tab = open_tab("/?deal=16")
  for key in ["s", "4", "4", "shift+r"] { tab.press(key) }
  expect text_of(tab, "#round, .note-card[aria-pressed=true] strong") == "Round 1 of 6 | do"
  tab.press("escape")
  expect tab.name_of(card(2)) == "Card 2: do, on beat 4"
}

fn button_for(shortcut: Shortcut) -> Text? {
  match shortcut {
    :card(at) => card(at + 1)
    :beat(at) => beat(at + 1)
    :record => css("#record")
    :listen => css("#play")
    :put_back => none
  }
}

test "a key whose button is disabled changes nothing, whatever is placed and picked" {
  set_time_limit(120s)
  tab = open_third_round()
  place(tab, [(1, 8), (2, 1), (4, 6), (5, 3)][..each(0..=4)])
  placed = text_of(tab, "main")
  var tried = 0
  for pick in card_keys {
    tab.press(pick)
    before = (save_in(tab), tab.screen())
    for command in commands() {
      if button_for(command.id) is some(button) and tab.is_disabled(button) {
        tab.press(command.keys)
        expect (save_in(tab), tab.screen()) == before
        tried += 1
      }
    }

    tab.press("escape")
    expect text_of(tab, "main") == placed
  }

  expect tried >= 4
}
