import test_tabs { css, open_tab }
import ./saves { open_saved, save_of }
import ./scenes { open_finale, open_third_round, text_of }

with test_tabs

test "a game begins with five cards and a silent loop" {
  tab = open_tab("/")
  tab.click("Begin")
  expect text_of(tab, "#round, #score") == "Round 1 of 6 | Score 0"
  expect (tab.count(css(".note-card")), tab.count(css(".bead"))) == (5, 0)
}

test "the choir shows who has joined, and with how many points" {
  tab = open_third_round()
  expect text_of(tab, ".choir p")
    == "Alba +70 | Bruno +70 | Clio learning | Dario round 4 | Edda round 5 | Finn round 6"
}

test "a damaged save leads to the first screen" {
  tab = open_saved(save_of(`{"deal":"what"}`))
  tab.click("Begin")
  expect text_of(tab, "#round") == "Round 1 of 6"
}

test "every screen fits a small phone" {
  set_time_limit(120s)
  tab = match each(0..3) {
    0 => open_tab("/")
    1 => open_third_round()
    else => open_finale()
  }

  tab.resize(340, 700)
  expect not tab.overflows_horizontally(css("html"))
}

test "clicking about at random breaks nothing" {
  set_time_limit(120s)
  tab = open_third_round()
  expect tab.run_random_steps(60) succeeds
}
