import test_tabs { BrowserTab, css, open_tab }
import ./judge { Request }
import ./notation { nocturne }
import ./older_saves { older_nocturne }
import ./patterns { Pattern }
import ./saves { open_saved, save_of }
import ./scenes {
  Listener, erase, open_before_deadlock, open_before_unison, open_round, place, play_rounds,
  text_of,
}
import ./speaker { Speaker }

with test_tabs, Speaker = Listener {}

fn names(tab: BrowserTab) -> List<Text> { tab.texts(css(".entry b")) }
fn counts(tab: BrowserTab) -> Text { text_of(tab, ".entry .state") }

// In deal 16 this is do, re, mi, a rest, and mi.
const two_rising_pairs = [(2, 1), (4, 2), (3, 3), (5, 5)]

test "a deal's entries stay the same until their rounds open, however it's played" {
  is_gambler = each(false, true)
  tab = open_tab("/?deal=16")
  expect text_of(tab, ".request h2, #progress") == "Rising pairs | 0 sung, 2 asked for"
  listed: List<Text> = [
    "Rising pairs", "Sweet thirds", "Leaps of faith", "Cascades", "Three in unison", "Ladders",
  ]
  for round in 0..6 {
    expect names(tab)[round + 1..] == listed[round + 1..]
    expect tab.texts(css("[aria-current=step] b")) == tab.texts(css(".request h2"))
    expect names(tab)[round] == listed[round] or tab.is_visible("In place of {listed[round]}")
    if is_gambler and round == 1 { tab.click("Gamble on a redraw") }
    if is_gambler and round == 3 { erase(tab, "Alba") }

    play_rounds(tab, [if is_gambler { "A1 S3 D5 F8" } else { nocturne[round] }])
  }

  expect tab.count(css("#song-title")) == 1
}

test "a deal that opens with Held breaths lists them only once" {
  tab = open_tab("/?deal=225")
  expect text_of(tab, ".request h2, #progress") == "Held breaths | 0 sung, 2 asked for"
  expect names(tab).size == 6 and names(tab).count(name => name == "Held breaths") == 1
}

test "each entry has its own pattern's picture" {
  tab = open_tab("/?deal=16")
  expect tab.count(css(".entry .diagram")) == 6
  expect tab.attribute(css("#entry-2 .thread"), "d") == "M5 55 L5 35"
  expect tab.attribute(css("#entry-6 .thread"), "d") == "M5 55 L15 45 L25 35"
}

test "later entries count the placed cards, and earn nothing" {
  tab = open_tab("/?deal=16")
  place(tab, two_rising_pairs)
  expect text_of(tab, "#progress, .sum dd") == "2 sung, 2 asked for | 70"
  expect counts(tab) == "now | 0 sung | 0 sung | 0 sung | 0 sung | 1 sung"
  for _ in 0..2 { tab.press("d") }
  expect counts(tab) == "now | 0 sung | 0 sung | 0 sung | 0 sung | 0 sung"
}

test "a count leaves out what clashes, and follows an erasure" {
  listed: List<Pattern> = [:leaps, :thirds, :echoes, :ladders, :cascades, :arches]
  request = Request { pattern: :echoes, goal: 5 }
  tab = open_round(["drm....l", "..f.sfm."], request, listed: listed)
  expect counts(tab) == "done | done | now | 0 sung | 1 sung | 0 sung"
  erase(tab, "Bruno")
  expect counts(tab) == "done | done | now | 1 sung | 0 sung | 0 sung"
}

test "a stand-in takes its round's entry, and leaves the later ones alone" {
  tab = open_before_unison()
  play_rounds(tab, ["A3 S2 D1 G5"])
  expect names(tab)[3] == text_of(tab, ".request h2") and names(tab)[3] != "Three in unison"
  expect names(tab)[4..] == ["Ladders", "Full chords"]
}

test "an older save keeps its requests, and gets a list that a reload doesn't change" {
  tab = open_saved(save_of(older_nocturne))
  expect text_of(tab, "#round, .request h2, #progress")
    == "Round 5 of 6 | Full chords | 0 sung, 1 asked for"
  listed = names(tab)
  expect listed[..5] == ["Rising pairs", "Leaps of faith", "Echoes", "Arches", "Full chords"]
  expect listed[5] is "Ladders" | "Cascades" | "Three in unison"
  expect tab.count(css(".stand-in")) == 0
  for number in 1..=2 {
    tab.reload()
    expect names(tab) == listed
    place(tab, [(number, number)])
  }
}

const warning = "Out of reach if you record this"

test "four cards that leave no unison in reach bring the warning, and mending that clears it" {
  tab = open_before_unison()
  place(tab, [(1, 3), (2, 2), (3, 1)])
  expect not tab.is_visible(warning) and tab.count(css("#entry-4 [role=status]")) == 1
  place(tab, [(5, 5)])
  expect text_of(tab, "#entry-4 [role=status]") == "Round 4, Three in unison: {warning}"
  tab.reload()
  expect tab.is_visible(warning) and tab.is_enabled("Record Clio's layer")

  // Alba has a la on beat 7.
  place(tab, [(5, 7)])
  expect not tab.is_visible(warning)
  tab.click("Record Clio's layer")
  expect text_of(tab, ".request :is(h2, .stand-in), #progress")
    == "Three in unison | 0 sung, 1 asked for"
}

test "an erasure can bring the warning" {
  tab = open_before_unison()
  place(tab, [(1, 3), (2, 2), (3, 1), (5, 7)])
  expect not tab.is_visible(warning)
  erase(tab, "Alba")
  expect tab.is_visible(warning)
}

test "there's a warning even if nothing could stand in" {
  tab = open_before_deadlock()
  place(tab, [(1, 5), (2, 6), (3, 7), (4, 8)])
  expect text_of(tab, "#entry-5 strong") == warning
  tab.click("Record Dario's layer")
  expect names(tab)[4] == "Ladders" and not tab.is_visible(warning)
}
