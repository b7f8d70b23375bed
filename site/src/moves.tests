import test_tabs { css }
import ./scenes { Listener, open_third_round, place_by_keys }
import ./speaker { Speaker }

with test_tabs, Speaker = Listener {}

// easing.tests has the one move that doesn't.
test "a redraw, an erasure and a recording each let the picked card go" {
  tab = open_third_round()
  move = each("redraw", "erase", "record")
  if move == "record" { place_by_keys(tab, "S2 D3 F4 G5") }
  tab.press("a")
  expect tab.count(css(".note-card[aria-pressed=true]")) == 1
  match move {
    "redraw" => tab.click("Gamble on a redraw")
    "erase" => scenes.erase(tab, "Bruno")
    else => tab.press("shift+r")
  }

  expect tab.count(css(".note-card[aria-pressed=true]")) == 0
}
