// A song that hasn't been saved is never discarded unless the player agrees to lose that song.
import json
import test_tabs { BrowserTab, becomes_true, css, open_blank_tab, open_tab }
import ./notation { game_after, nocturne }
import ./saves { save_in, save_of, store_save }
import ./scenes { Listener, open_finale, open_third_round, play_rounds, text_of }
import ./speaker { Speaker }

with test_tabs, Speaker = Listener {}

type Way = play_again | new_game | link

fn try_to_leave(tab: BrowserTab, way: Way) {
  match way {
    :play_again => tab.click("Play again")
    :new_game => tab.click("New game")
    :link => tab.visit("/?deal=16")
  }
}

fn agree(tab: BrowserTab) { tab.click(css("dialog .danger")) }
fn is_asking(tab: BrowserTab) -> Bool { tab.count(css("dialog")) == 1 }
fn has_song(tab: BrowserTab) -> Bool { tab.count(css("#song-title")) == 1 }

// Another tab finishes deal 16.
fn finish_elsewhere(tab: BrowserTab, is_heard: Bool) {
  save = save_of(json.encode(game_after(16, nocturne)))
  store_save(tab, save, is_heard: is_heard)
}

fn expect_that_song(tab: BrowserTab) {
  expect tab.is_visible("This song was finished in another tab, so it's been kept.")
  tab.reload()
  expect text_of(tab, "#song-title") == "Nocturne for Six Wistful Hands"
}

test "no button of the last screen loses the song by itself" {
  set_time_limit(120s)
  tab = open_finale()
  tab.reload()
  title = text_of(tab, "#song-title")
  for at in 0..tab.count(css("button:enabled")) {
    tab.click(tab.texts(css("button:enabled"))[at])
    tab.reload()
    expect text_of(tab, "#song-title") == title
  }
}

test "every way to leave a song names it, and goes on if the player agrees" {
  tab = open_finale()
  title = text_of(tab, "#song-title")
  try_to_leave(tab, each(Way.all))
  expect is_asking(tab) and tab.has_text(css("dialog"), title)
  agree(tab)
  expect not has_song(tab) and not is_asking(tab)
}

test "agreeing to lose one game doesn't lose a song that another tab has finished meanwhile" {
  set_time_limit(120s)
  (way, is_over) =
    each((Way.play_again, true), (Way.new_game, true), (Way.new_game, false), (Way.link, false))
  tab = if is_over { open_finale() } else { open_third_round() }
  try_to_leave(tab, way)
  finish_elsewhere(tab, each(true, false))
  agree(tab)
  expect_that_song(tab)
}

test "a first screen that's out of date doesn't lose another tab's song" {
  tab = open_tab("/")
  finish_elsewhere(tab, false)
  tab.click(each("Begin", "Today's deal"))
  expect_that_song(tab)
}

test "nothing asks about a song that's been saved, even after a reload, but the next one asks" {
  set_time_limit(180s)
  tab = open_tab("/?deal=16")
  play_rounds(tab, nocturne)
  tab.click("Save the song")
  expect becomes_true(60s, () => tab.downloads().size == 1)
  save = save_in(tab)
  for way in Way.all {
    store_save(tab, save)
    tab.reload()
    expect has_song(tab)
    try_to_leave(tab, way)
    expect not has_song(tab) and not is_asking(tab)
  }

  play_rounds(tab, nocturne)
  tab.click("Play again")
  expect has_song(tab) and is_asking(tab)
}

test "a song that the browser couldn't store is asked about too" {
  tab = open_tab("/?deal=16")
  tab.set_storage_full(true)
  play_rounds(tab, nocturne)
  tab.click("Play again")
  expect is_asking(tab)
  agree(tab)
  expect text_of(tab, "#round") == "Round 1 of 6"
}

test "saving one song doesn't count as saving another that's finished meanwhile" {
  set_time_limit(120s)
  tab = open_finale()
  finish_elsewhere(tab, false)
  tab.click("Save the song")
  expect becomes_true(60s, () => tab.downloads().size == 1)
  tab.reload()
  tab.click("Play again")
  expect tab.has_text(css("dialog"), "Nocturne for Six Wistful Hands")
}
