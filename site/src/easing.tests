// Easing a request, on the page.
import test_tabs { BrowserTab, css, open_tab }
import ./judge { Request }
import ./notation { anthem }
import ./older_saves { older_anthem_round }
import ./saves { open_saved }
import ./scenes {
  Listener, beat, card, erase, open_round, open_third_round, place_by_keys, play_rounds, text_of,
}
import ./speaker { Speaker }

with test_tabs, Speaker = Listener {}

const ease = "Ease the request"
const terms = "Ask for one fewer. Once a game."

// The progress, "Eased" if the card says so, and the round's points.
fn figures(tab: BrowserTab) -> Text { text_of(tab, "#progress, .request .eased, .sum dd") }

fn expect_refusal(tab: BrowserTab, reason: Str) {
  expect tab.is_disabled(ease) and text_of(tab, "#ease-terms") == reason
}

// Round 3 of deal 16, with four cards placed that are one combination short.
fn open_one_short() -> BrowserTab {
  tab = open_tab("/?deal=16")
  play_rounds(tab, anthem[..2])
  place_by_keys(tab, anthem[2])
  tab
}

fn open_falling_pairs() -> BrowserTab {
  tab = open_tab("/?deal=60")
  play_rounds(tab, ["A4 S5 F3 G7", "A2 S7 D3 G8"])
  expect text_of(tab, ".request h2, #progress") == "Falling pairs | 0 sung, 4 asked for"
  tab
}

test "an eased request asks for one fewer and earns the full 50, once a game" {
  tab = open_tab("/?deal=16")
  place_by_keys(tab, "S1 F2 A5 G7")
  expect figures(tab) == "1 sung, 2 asked for | 10" and text_of(tab, "#ease-terms") == terms
  others = text_of(tab, ".note-card, .bead, .entry")
  tab.click(ease)
  expect figures(tab) == "1 sung, 1 asked for | Eased | 60"
  expect text_of(tab, ".note-card, .bead, .entry") == others
  expect_refusal(tab, "You eased round 1.")
  tab.click(css("#record"))
  expect tab.is_visible("Request met. Alba joins the choir with 60 points.")
  expect text_of(tab, "#score, .request h2") == "Score 60 | Sweet thirds"
  expect figures(tab) == "0 sung, 2 asked for | 0"
  expect_refusal(tab, "You eased round 1.")
}

test "an easing outlasts a reload, and the next round asks for what it would have anyway" {
  tab = open_one_short()
  expect figures(tab) == "4 sung, 5 asked for | 40"
  (is_eased, score) = each((true, 230), (false, 180))
  if is_eased {
    tab.click(ease)
    tab.reload()
    expect figures(tab) == "4 sung, 4 asked for | Eased | 90"
    expect_refusal(tab, "You eased round 3.")
  }

  tab.click(css("#record"))
  expect text_of(tab, "#score, .request h2, #progress")
    == "Score {score} | Cascades | 1 sung, 3 asked for"
}

test "the final results mark the eased request, and the next game has its own easing" {
  tab = open_one_short()
  (is_eased, score, met, line) = each(
    (true, 860, 6, "Leaps of faith Eased 4 of 4 ✓ 90"),
    (false, 810, 5, "Leaps of faith 4 of 5 40"),
  )
  if is_eased { tab.click(ease) }
  tab.click(css("#record"))
  play_rounds(tab, anthem[3..])
  tab.reload()
  expect text_of(tab, "#final-score") == "{score}"
  expect tab.has_text(css("#praise"), "You met {met} of 6 requests.")
  lines = tab.texts(css("tbody tr"))
  expect lines[2] == line and lines.count(it => it.contains("Eased")) == Int(is_eased)
  tab.visit("/?deal=16")
  tab.click("Play them")
  expect figures(tab) == "0 sung, 2 asked for | 0"
  tab.click(ease)
  expect figures(tab) == "0 sung, 1 asked for | Eased | 0"
}

test "a request can be eased before any card is placed, and the redraw is still there" {
  tab = open_falling_pairs()
  tab.click(ease)
  expect figures(tab) == "0 sung, 3 asked for | Eased | 0" and tab.is_enabled("Erase a layer")
  tab.click("Gamble on a redraw")
  expect tab.count(css(".note-card")) == 4 and figures(tab) == "0 sung, 3 asked for | Eased | 0"
}

test "a request can be eased after an erasure, which still rules out the redraw" {
  tab = open_falling_pairs()
  erase(tab, "Alba")
  tab.click(ease)
  expect figures(tab) == "0 sung, 3 asked for | Eased | 0"
  expect tab.is_disabled("Gamble on a redraw")
}

test "a game that was saved before there was any easing has one" {
  tab = open_saved(older_anthem_round)
  expect figures(tab) == "4 sung, 5 asked for | 40"
  tab.click(ease)
  expect figures(tab) == "4 sung, 4 asked for | Eased | 90"
}

test "a request for one can't be eased" {
  tab = open_round(["d.m.s.l."], Request { pattern: :rising, goal: 1 })
  expect_refusal(tab, "It can't ask for fewer than one.")
}

test "a request can't be eased to what the recorded layers sing, and the easing is kept" {
  tab = open_round(["dr..fs.."], Request { pattern: :rising, goal: 3 })
  expect_refusal(tab, "The recorded layers would meet it on their own.")
  erase(tab, "Alba")
  tab.click(ease)
  expect figures(tab) == "0 sung, 2 asked for | Eased | 0"
}

// Without Bruno, Alba sings two of the three rising pairs that are asked for.
test "a request can't be eased to what an erasure would uncover, while that can still happen" {
  tab = open_third_round()
  expect_refusal(tab, "After an erasure, the other layers could meet it on their own.")
  match each(0..3) {
    0 => {
      erase(tab, "Bruno")
      return expect_refusal(tab, "The recorded layers would meet it on their own.")
    }
    1 => erase(tab, "Alba")
    else => tab.click("Gamble on a redraw")
  }

  tab.click(ease)
  tab.reload()
  expect text_of(tab, "#progress").ends_with("sung, 2 asked for") and tab.is_visible("Eased")
  expect tab.is_disabled("Erase a layer")
}

test "the line that no cards can meet a request follows the eased goal" {
  tab = open_round(["d.m.s.l."], Request { pattern: :thirds, goal: 5 })
  expect tab.count(css(".unsingable")) == 1
  tab.click(ease)
  expect tab.count(css(".unsingable")) == 0
}

test "a card that's picked up stays picked, and can still be put back" {
  tab = open_one_short()
  tab.click(card(1))
  tab.click(ease)
  tab.press("escape")
  expect tab.name_of(beat(3)).contains("Clio do")
  expect figures(tab) == "4 sung, 4 asked for | Eased | 90"
}

test "two tabs share the game's one easing" {
  (tab, other) = (open_falling_pairs(), open_tab("/"))
  expect other.is_enabled(ease)
  tab.click(ease)
  expect figures(other) == "0 sung, 3 asked for | Eased | 0"
  expect_refusal(other, "You eased round 3.")
}

test "the help mentions easing" {
  tab = open_third_round()
  tab.click("How to play")
  expect tab.has_text(css("dialog"), "you can ease the request so that it asks for one fewer")
}
