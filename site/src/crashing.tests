// A crash takes the browser's text storage back to some earlier moment, and leaves its files.
// site/test/crash.py kills a real browser.
import json
import test_tabs { BrowserTab, becomes_true, css, open_blank_tab, open_tab, wait }
import ./notation { game_after, nocturne }
import ./older_saves { older_anthem_finale, older_anthem_round }
import ./saves { open_saved, save_in, save_of, store_save }
import ./scenes { Listener, place_by_keys, play_rounds, text_of }
import ./speaker { Speaker }

with test_tabs, Speaker = Listener {}

type Texts = List<(Text, Text?)>

fn texts_in(tab: BrowserTab) -> Texts {
  tab.stored_keys(:local).map(key => (copy key, tab.stored(:local, key)))
}

// Returns a tab that has no page yet.
fn crash(tab: BrowserTab, back_to: Texts) -> BrowserTab {
  wait(5s)
  tab.close()
  next = open_blank_tab()
  for key in next.stored_keys(:local) { next.store(:local, key, none) }
  for (key, text) in back_to { next.store(:local, key, text) }
  next
}

// Deal 16, saved by a version that did nothing about crashes.
fn open_after(rounds: Int) -> BrowserTab {
  tab = open_blank_tab()
  store_save(tab, save_of(json.encode(game_after(16, nocturne[..rounds]))))
  tab
}

type Step = place | take_back | record | redraw | erase | ease | start_over | reload

fn click_if_enabled(tab: BrowserTab, label: Str) -> Bool {
  is_enabled = tab.count(css("button:enabled", text: label)) == 1
  if is_enabled { tab.click(label) }
  is_enabled
}

fn take_step(tab: BrowserTab, step: Step) {
  if tab.count(css(".welcome")) == 1 { return tab.click("Begin") }
  match step {
    :place => place_by_keys(tab, "A1")
    :take_back => for key in ["a", "a"] { tab.press(key) }
    :record => play_rounds(tab, ["A1 S2 D3 F4"])
    :redraw => _ = click_if_enabled(tab, "Gamble on a redraw")
    :erase => if click_if_enabled(tab, "Erase a layer") { tab.click(css("dialog .danger")) }
    :ease => _ = click_if_enabled(tab, "Ease the request")
    :start_over => {
      tab.click("New game")
      tab.click(css("dialog .danger"))
    }
    :reload => tab.reload()
  }
}

// All that the page shows of the game, and all that it has saved.
fn state_of(tab: BrowserTab) -> (Text, Text?) { (text_of(tab, ".standing, main"), save_in(tab)) }

type Moment = Int where 0 <= it <= 6
type Steps = List<Step> where it.size <= 6

test "whatever was played, and however far back a crash goes, the game reopens as it was left" (
  rounds: Moment,
  steps: Steps,
  moment: Moment,
  is_by_link: Bool,
) {
  set_time_limit(180s)
  tab = open_after(rounds)
  var moments: List<Texts> = [[], texts_in(tab)]
  tab.visit("/")
  for step in steps {
    take_step(tab, step)
    moments.push(texts_in(tab))
  }

  left = state_of(tab)
  has_game = tab.count(css(".welcome")) == 0
  question = if tab.count(css("#song-title")) == 1 { text_of(tab, "#song-title") } else { "choir" }
  reopened = crash(tab, moments[moment % moments.size])
  if is_by_link and has_game {
    reopened.visit("/?deal=60")
    expect reopened.has_text(css("dialog"), question)
    reopened.press("escape")
  } else {
    reopened.visit("/")
  }

  expect state_of(reopened) == left
}

test "a song that was saved as a file isn't asked about after a crash" {
  set_time_limit(120s)
  tab = open_after(6)
  tab.visit("/")
  before = texts_in(tab)
  tab.click("Save the song")
  expect becomes_true(60s, () => tab.downloads().size == 1)
  reopened = crash(tab, before)
  reopened.visit("/")
  reopened.click("Play again")
  expect text_of(reopened, "#round") == "Round 1 of 6"
}

test "a crash loses neither tab's moves, and nor does a second crash" {
  (tab, other) = (open_tab("/?deal=16"), open_tab("/"))
  before = texts_in(tab)
  for round in 0..6 {
    play_rounds(if round % 2 == 0 { tab } else { other }, [nocturne[round]])
  }

  left = state_of(other)
  other.close()
  var reopened = tab
  for _ in 0..2 {
    reopened = crash(reopened, before)
    reopened.visit("/")
    expect state_of(reopened) == left
  }
}

// An older version may have been left open in a tab, and played on after this one had made a
// backup.
fn open_older(save: Str, has_backup: Bool) -> BrowserTab {
  if has_backup { open_tab("/?deal=5").close() }
  open_saved(save)
}

test "an older version's song opens with its best score, and is asked about unless it was saved" {
  is_saved = each(false, true)
  tab = open_older(older_anthem_finale(is_saved), each(false, true))
  expect text_of(tab, "#final-score, #best") == "810 | Your best is 810."
  tab.click("Play again")
  expect tab.count(css("dialog", showing: "Anthem for Six Wistful Hands"))
    == if is_saved { 0 } else { 1 }
  expect tab.count(css("#round")) == if is_saved { 1 } else { 0 }
}

test "an older version's round opens with its cards placed" {
  tab = open_older(older_anthem_round, each(false, true))
  expect text_of(tab, "#round, #progress") == "Round 3 of 6 | 4 sung, 5 asked for"
  expect text_of(tab, ".note-card.placed small") == "on beat 3 | on beat 7 | on beat 5 | on beat 8"
}

test "a backup that there's no room to put back is kept until there is" {
  tab = open_tab("/?deal=16")
  before = texts_in(tab)
  play_rounds(tab, nocturne)
  left = state_of(tab)
  reopened = crash(tab, before)
  reopened.set_storage_full(true)
  reopened.visit("/")
  expect text_of(reopened, "#round, .notice p")
    == "Round 1 of 6 | This device may not keep your latest moves."
  reopened.set_storage_full(false)
  place_by_keys(reopened, "A1")
  reopened.reload()
  expect state_of(reopened) == left and reopened.count(css(".notice p")) == 0
}
