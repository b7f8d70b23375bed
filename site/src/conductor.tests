import test_tabs { css, open_tab, wait }
import ./music { syllable }
import ./scenes { Listener, card, erase, open_finale, open_third_round, place, text_of }
import ./singers { name_of }

with test_tabs, Speaker = Listener {}

// The last notes that reached the speaker, with a bar between one beat's and the next's.
fn last_sung(count: Int) -> Text {
  calls = Speaker.sing.calls
  calls[calls.size - count..]
    .map(call => call.args.voices.map(it => "{name_of(it.singer)} {syllable(it.pitch)}").join(", "))
    .join("|")
}

test "every layer sings the same notes on the same beats, each time round" {
  tab = open_third_round()
  wait(5s)
  expect Speaker.sing.calls.is_empty()
  tab.click("Listen")
  wait(3.75s)
  for turn in 1..=3 {
    expect Speaker.sing.calls.size == turn * 8
    expect last_sung(8) == "Alba do, Bruno so|Alba re||Bruno do|Alba fa|Alba so, Bruno la||Bruno la"
    expect text_of(tab, ".sounding b, .now .count") == "Bruno | 8"
    wait(4s)
  }
}

test "a placed note is heard before it's recorded, and an erased layer isn't heard" {
  tab = open_third_round()
  place(tab, [(3, 3)])
  erase(tab, "Alba")
  wait(7.75s)
  expect last_sung(8) == "Bruno so||Clio mi|Bruno do||Bruno la||Bruno la"
}

test "a picked card is sung, unless the player has paused" {
  tab = open_third_round()
  tab.click("Listen")
  tab.click(card(5))
  expect last_sung(1) == "Clio la"
  tab.click("Pause")
  tab.click(card(1))
  wait(5s)
  expect last_sung(1) == "Clio la" and tab.count(css(".now, .sounding")) == 0
}

test "the song brings in the surviving layers one by one, and ends" {
  tab = open_finale()
  wait(3.75s)
  expect last_sung(8) == "Alba do||Alba mi||Alba so||Alba mi|"
  expect tab.count(css(".bead")) == 4
  wait(4s)
  expect last_sung(8) == "Alba do, Clio do||Alba mi|Clio re|Alba so|Clio fa|Alba mi|Clio so"
  wait(16s)
  expect last_sung(4).starts_with("Alba so, Dario so, Finn so|") and tab.is_visible("Pause")
  wait(1s)
  expect tab.count(css(".bead")) == 20
  tab.click("Listen")
  expect last_sung(1) == "Alba do"
}

test "what's placed or erased in another tab changes what this one sings" {
  tab = open_third_round()
  other = open_tab("/")
  other.click("Listen")
  other.click("Pause")
  tab.click("Listen")
  place(other, [(3, 3)])
  erase(other, "Alba")
  wait(7.75s)
  expect last_sung(8) == "Bruno so||Clio mi|Bruno do||Bruno la||Bruno la"
}
