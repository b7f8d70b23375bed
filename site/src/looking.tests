// Looking ahead changes what the board draws, and nothing that's heard, saved or scored.
import test_tabs { BrowserTab, css, open_blank_tab, open_tab, wait }
import ./music { Voice }
import ./notation { moves_of, nocturne }
import ./saves { save_in }
import ./scenes { Listener, entry, open_before_unison, place, play_rounds, text_of }
import ./speaker { Speaker }

with test_tabs, Speaker = Listener {}

// In deal 16 this is do, re, mi, a rest, and mi. Round 5 lists unisons, and round 6 ladders.
fn open_with_a_ladder() -> BrowserTab {
  tab = open_tab("/?deal=16")
  place(tab, [(2, 1), (4, 2), (3, 3), (5, 5)])
  tab
}

fn threads(tab: BrowserTab) -> Int { tab.count(css(".threads path")) }

fn is_looking(tab: BrowserTab) -> Bool {
  has_words = tab.has_text(css(".look"), "Looking at round")
  expect tab.count(css(".entry[aria-pressed=true]")) == Int(has_words)
  has_words
}

test "a later entry shows its round, description and price, and takes over the board" {
  tab = open_with_a_ladder()
  expect threads(tab) == 2 and not is_looking(tab)
  tab.click(entry(6))
  expect text_of(tab, ".look")
    == "Looking at round 6: Ladders, 20 points each. Three beats in a row, each one step higher."
  expect tab.attribute(css("path.counted"), "d") == "M5 55 L15 45 L25 35"
  tab.click(entry(5))
  expect tab.has_text(css(".look"), "Looking at round 5: Three in unison, 25 points each.")
  expect threads(tab) == 0 and tab.count(css(".voices.counted")) == 0
  expect text_of(tab, ".request h2, #progress, .sum dd")
    == "Rising pairs | 2 sung, 2 asked for | 70"
  tab.click("Record Alba's layer")
  expect text_of(tab, "#score, .request h2") == "Score 70 | Sweet thirds" and not is_looking(tab)

  // Bruno's third card is a so, which makes a third with Alba's mi.
  place(tab, [(3, 3)])
  expect tab.attribute(css("path.counted"), "d") == "M25 35 L25 15"
}

test "cards can still be placed, and a refused recording doesn't end the look" {
  tab = open_tab("/?deal=16")
  tab.click(entry(6))
  place(tab, [(2, 1), (4, 2)])
  expect threads(tab) == 0 and text_of(tab, "#progress") == "1 sung, 2 asked for"
  place(tab, [(3, 3)])
  tab.press("shift+r")
  expect threads(tab) == 1 and is_looking(tab)
  expect tab.name_of(entry(6)) == "Round 6 Ladders 1 sung"
}

test "choosing it again, reloading or recording ends the look, and so does another tab's recording" {
  tab = open_with_a_ladder()
  tab.click(entry(each(2, 6)))
  expect is_looking(tab)
  way = each(0..4)
  match way {
    0 => tab.click(css(".entry[aria-pressed=true]"))
    1 => tab.reload()
    2 => tab.press("shift+r")
    else => open_tab("/").click("Record Alba's layer")
  }

  expect not is_looking(tab) and threads(tab) == if way < 2 { 2 } else { 0 }
}

test "only later entries can be chosen, and the keyboard can choose them" {
  tab = open_before_unison()
  expect text_of(tab, ".set-list button b") == "Three in unison | Ladders | Full chords"
  key = each("enter", "space")
  tab.press_in(entry(5), key)
  expect is_looking(tab)
  tab.press("tab")
  tab.press(key)
  expect tab.has_text(css(".look"), "round 6")
  tab.press(key)
  expect not is_looking(tab)
}

test "the last round doesn't offer a later one" {
  tab = open_tab("/?deal=16")
  expect tab.has_text(css(".look"), "Choose a later round")
  play_rounds(tab, nocturne[..5])
  expect text_of(tab, ".look") == "" and tab.count(css(".set-list button")) == 0
}

test "a finger can choose an entry" {
  tab = open_blank_tab()
  tab.add_touch_screen()
  tab.visit("/?deal=16")
  tab.tap(entry(4))
  expect is_looking(tab)
}

// Plays a whole game, and returns each round's save and figures, and all that was sung.
fn trace_of(is_curious: Bool) -> (List<Text?>, List<List<Voice>>) {
  tab = open_tab("/?deal=16", browser: "{is_curious}")
  first_call = Speaker.sing.calls.size
  var seen = List<Text?>()
  for round in 0..6 {
    for later in round + 1..6 {
      if is_curious { tab.click(entry(later + 1)) }
      wait(700ms)
      seen.push(save_in(tab))
    }

    place(tab, moves_of(nocturne[round]))
    wait(4s)
    expect is_looking(tab) == (is_curious and round < 5)
    seen.push(text_of(tab, ".request, .reckoning, .entry"))
    tab.click(css("#record"))
  }

  seen.push(save_in(tab))
  tab.close()
  (seen, Speaker.sing.calls[first_call..].map(call => call.args.voices))
}

test "a game is heard, saved and scored just the same with looking ahead as without" {
  set_time_limit(120s)
  plain = trace_of(false)
  expect plain.1.size > 48 and trace_of(true) == plain
}
