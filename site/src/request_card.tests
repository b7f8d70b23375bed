import test_tabs { css, open_tab }
import ./judge { Request }
import ./notation { deal_16 }
import ./scenes { Listener, open_round, place, play_rounds, text_of }
import ./speaker { Speaker }

with test_tabs, Speaker = Listener {}

const warning = "No cards can meet this as the choir stands."

test "none of deal 16's requests has the warning" {
  tab = open_tab("/?deal=16")
  for round in 0..6 {
    expect text_of(tab, "#round") == "Round {round + 1} of 6" and not tab.is_visible(warning)
    play_rounds(tab, deal_16[round..round + 1])
  }
}

test "a round with nothing singable says so, and is played as usual" {
  tab = open_round(
    ["mmff....", "ffmm....", "....mmff"],
    Request { pattern: :arches, goal: 1 },
    cards: "ffmml",
    asked: [:leaps, :held, :echoes],
  )

  expect not tab.is_visible(warning)
  play_rounds(tab, ["A5 S6 D7 F8"])
  expect text_of(tab, "#round") == "Round 5 of 6" and tab.has_text(css(".request"), warning)
  tab.reload()
  place(tab, [(1, 1), (2, 2), (3, 3), (4, 4)])
  expect tab.is_visible(warning)
  tab.click("Record Edda's layer")
  expect text_of(tab, "#round") == "Round 6 of 6"
}

test "an erasure clears the warning if it makes the request singable, and not otherwise" {
  lines = ["mmff....", "ffmm....", "....mmff", "....ffmm"]
  (goal, is_cleared) = each((2, true), (9, false))
  tab = open_round(lines, Request { pattern: :rising, goal })
  expect tab.is_visible(warning)
  tab.click("Erase a layer")
  tab.click("Erase Alba for good")
  expect tab.is_visible(warning) == not is_cleared
}

test "erasing a singer whom the request needs brings the warning" {
  tab = open_round(["d.m.s.l."], Request { pattern: :thirds, goal: 2 })
  expect not tab.is_visible(warning)
  tab.click("Erase a layer")
  tab.click("Erase Alba for good")
  expect tab.is_visible(warning)
}

test "the warning is about the deck, and not the player's own cards or where they've put them" {
  tab = open_round(["d.m.s.l."], Request { pattern: :held, goal: 4 }, cards: "rrfff")
  place(tab, [(1, 1), (2, 3), (3, 5), (4, 7)])
  expect text_of(tab, "#progress") == "0 sung, 4 asked for" and not tab.is_visible(warning)
}
