import test_tabs { css, open_tab }
import ./judge { Request }
import ./patterns { Pattern }
import ./notation { anthem, nocturne }
import ./scenes {
  Listener, erase, open_before_deadlock, open_before_unison, open_round, place, place_by_keys,
  play_rounds, text_of,
}
import ./speaker { Speaker }

with test_tabs, Speaker = Listener {}

const unsingable = "No cards can meet this as the choir stands."

test "none of the nocturne's requests is called unsingable" {
  tab = open_tab("/?deal=16")
  for round in 0..6 {
    expect text_of(tab, "#round") == "Round {round + 1} of 6" and not tab.is_visible(unsingable)
    play_rounds(tab, nocturne[round..round + 1])
  }
}

test "a round with nothing singable says so, and is played as usual" {
  tab = open_before_deadlock()
  expect not tab.is_visible(unsingable)
  play_rounds(tab, ["A5 S6 D7 F8"])
  expect text_of(tab, "#round") == "Round 5 of 6" and tab.has_text(css(".request"), unsingable)
  expect text_of(tab, ".request :is(h2, .stand-in)") == "Ladders"
  tab.reload()
  place(tab, [(1, 1), (2, 2), (3, 3), (4, 4)])
  expect tab.is_visible(unsingable)
  tab.click("Record Edda's layer")
  expect text_of(tab, "#round") == "Round 6 of 6"
}

test "an erasure clears that line if it makes the request singable, and not otherwise" {
  lines = ["mmff....", "ffmm....", "....mmff", "....ffmm"]
  (goal, is_cleared) = each((2, true), (9, false))
  tab = open_round(lines, Request { pattern: :rising, goal })
  expect tab.is_visible(unsingable)
  erase(tab, "Alba")
  expect tab.is_visible(unsingable) == not is_cleared
}

test "erasing a singer whom the request needs brings that line" {
  tab = open_round(["d.m.s.l."], Request { pattern: :thirds, goal: 2 })
  expect not tab.is_visible(unsingable)
  erase(tab, "Alba")
  expect tab.is_visible(unsingable)
}

test "that line is about the deck, and not the player's own cards or where they've put them" {
  tab = open_round(["d.m.s.l."], Request { pattern: :held, goal: 4 }, cards: "rrfff")
  place(tab, [(1, 1), (2, 3), (3, 5), (4, 7)])
  expect text_of(tab, "#progress") == "0 sung, 4 asked for" and not tab.is_visible(unsingable)
}

test "a stand-in says what it replaces, on its card and in the final results" {
  tab = open_before_unison()
  expect tab.count(css(".stand-in")) == 0
  play_rounds(tab, ["A3 S2 D1 G5"])
  tab.reload()
  title = text_of(tab, ".request h2")
  expect title is "Arches" | "Cascades"
  expect text_of(tab, ".request .stand-in") == "In place of Three in unison"
  play_rounds(tab, ["A1 S2 D3 F4", "A1 S2 D3 F4", "A1 S2 D3 F4"])
  expect text_of(tab, "tbody tr > :first-child")
    == "Leaps of faith | Sweet thirds | Rising pairs | {title} In place of Three in unison | Ladders | Full chords"
}

test "prepared combinations raise the goal, and score in full" {
  listed: List<Pattern> = [:leaps, :thirds, :held, :ladders, :arches, :chords]
  request = Request { pattern: :held, goal: 4 }
  tab = open_round(["drm....l", "...lfsl."], request, cards: "ddlls", listed: listed)
  play_rounds(tab, ["A1 S8 D4 F7"])
  expect text_of(tab, ".request h2") == "Ladders"
  expect text_of(tab, "#progress").strip_prefix("2 sung, ")?.cut(' ').0.to_int() is some(goal)
    and goal >= 3

  // Each of these doubles a note that's sung already.
  play_rounds(tab, ["A3 S5 D1 F8"])
  expect tab.is_visible("Request missed. Dario joins the choir with 40 points.")
}

test "the reckoning says that a round is never below 0 only while it would be" {
  tab = open_tab("/?deal=16")
  play_rounds(tab, anthem[..1])
  place_by_keys(tab, "A1")
  expect text_of(tab, ".lost dt, .sum > *") == "1 clash × −10 | This round (never below 0) | 0"
  place_by_keys(tab, "D3")
  expect text_of(tab, "#progress, .lost dt, .sum > *")
    == "1 sung, 2 asked for | 1 clash × −10 | This round | 0"
}
