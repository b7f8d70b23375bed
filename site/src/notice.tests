import test_tabs { BrowserTab, css, open_tab, wait }
import ./notation { nocturne }
import ./saves { store_save }
import ./scenes { Listener, beat, place, play_rounds }
import ./screens { Screen, open_on, screens }
import ./singers
import ./speaker { Speaker }

with test_tabs, Speaker = Listener {}

const message = ".notice p"

// Expects just one message, which has these words and covers nothing.
fn expect_message(tab: BrowserTab, words: Str) {
  expect tab.count(css(message)) == 1 and tab.has_text(css(message), words)
  box = tab.bounding_box(css(message))
  things = ":is(.top, main) button, .board, .request, .choir li, h1, #song-title"
  expect tab.bounding_boxes(css(things)).filter(thing => thing.overlaps(box)) == []
  expect not tab.overflows_horizontally(css("html"))
}

test "in quick play, only the latest result shows, and it covers nothing" {
  set_time_limit(180s)
  tab = open_on(each(screens), "/?deal=16")
  for round in 0..6 {
    play_rounds(tab, nocturne[round..round + 1])
    expect_message(tab, "{singers.name_of(round)} joins the choir")
  }
}

// Where the cards are, however far the page has scrolled.
fn depth_of_cards(tab: BrowserTab) -> F64 {
  (tab.bounding_box(css(".cards")).y - tab.bounding_box(css(".top")).y).round()
}

test "every other message covers nothing either, is in view, and doesn't move the cards" {
  set_time_limit(180s)
  screen = each(screens)
  tab = open_on(screen, "/?deal=soon")
  expect_message(tab, "That link doesn't name a deal.")
  expect_in_view(tab, screen)
  tab.visit("/?deal=16")
  depth = depth_of_cards(tab)
  place(tab, [(2, 4), (3, 7), (4, 2), (5, 1), (1, 8)])
  expect_message(tab, "A layer has four notes.")
  expect_in_view(tab, screen)
  expect depth_of_cards(tab) == depth
  tab.click(css("#record"))
  expect_message(tab, "Alba joins the choir")
  expect_in_view(tab, screen)
  expect depth_of_cards(tab) == depth
  tab.click(beat(8))
  expect_message(tab, "Pick a card first")
  expect_in_view(tab, screen)
  play_rounds(tab, nocturne[1..])
  expect_in_view(tab, screen)
  tab.click("Challenge a friend")
  expect_message(tab, "Copied your score")
  expect_in_view(tab, screen)
}

fn expect_in_view(tab: BrowserTab, screen: Screen) {
  box = tab.bounding_box(css(message))
  expect 0.0 <= box.y and box.y + box.height <= F64(screen.height)
}

test "a browser that can't save says so, and covers nothing" {
  set_time_limit(120s)
  tab = open_on(each(screens), "/?deal=16")
  tab.set_storage_full(true)
  place(tab, [(1, 1)])
  expect_message(tab, "couldn't be saved on this device")
}

test "a result is read out, and goes after a while or with its game" {
  tab = open_tab("/?deal=16")
  for round in 0..6 {
    play_rounds(tab, nocturne[round..round + 1])
    expect tab.texts(css(".notice[role=status] p")).size == 1
  }

  match each(0..3) {
    0 => wait(6s)
    1 => store_save(tab, none)
    else => {
      tab.click("Play again")
      tab.click(css("dialog .danger"))
    }
  }

  expect tab.count(css(message)) == 0
}
