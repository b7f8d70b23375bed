import test_tabs { css, open_tab }
import ./notation { anthem }
import ./saves { open_saved, save_of }
import ./scenes { Listener, open_finale, open_third_round, play_rounds, text_of }
import ./speaker { Speaker }

with test_tabs

test "a game begins with five cards and a silent loop" {
  tab = open_tab("/")
  tab.click("Begin")
  expect text_of(tab, "#round, #score") == "Round 1 of 6 | Score 0"
  expect (tab.count(css(".note-card")), tab.count(css(".bead"))) == (5, 0)
}

test "the README's first game goes as it's shown" with Speaker = Listener {} {
  tab = open_tab("/?deal=16")
  expect text_of(tab, ".note-card strong, #progress")
    == "so | do | mi | re | mi | 0 sung, 2 asked for"
  var rows = List<Text>()
  for round, keys in anthem {
    request = text_of(tab, ".request h2")
    play_rounds(tab, [keys])
    rows.push("{request}, {text_of(tab, "#score b")}")
    if round == 0 {
      expect tab.is_visible("Request met. Alba joins the choir with 70 points.")
    }
  }

  expect rows == [
    "Rising pairs, 70",
    "Sweet thirds, 140",
    "Leaps of faith, 180",
    "Cascades, 350",
    "Arches, 580",
    "Ladders, 810",
  ]
  expect text_of(tab, "#song-title") == "Anthem for Six Wistful Hands"
}

test "the choir shows who has joined, and with how many points" {
  tab = open_third_round()
  expect text_of(tab, ".choir p")
    == "Alba +70 | Bruno +70 | Clio learning | Dario round 4 | Edda round 5 | Finn round 6"
}

test "a damaged save leads to the first screen" {
  tab = open_saved(save_of(`{"deal":"what"}`))
  tab.click("Begin")
  expect text_of(tab, "#round") == "Round 1 of 6"
}

test "every screen fits a small phone" {
  set_time_limit(120s)
  tab = match each(0..3) {
    0 => open_tab("/")
    1 => open_third_round()
    else => open_finale()
  }

  tab.resize(340, 700)
  expect not tab.overflows_horizontally(css("html"))
}

test "clicking about at random breaks nothing" {
  set_time_limit(120s)
  tab = open_third_round()
  expect tab.run_random_steps(60) succeeds
}
