import test_tabs { BrowserTab, css, open_blank_tab }
import ./notation { deal_16 }
import ./scenes { Listener, play_rounds }
import ./singers
import ./speaker { Speaker }

with test_tabs, Speaker = Listener {}

const message = ".toast"
const screens = [(360, 640), (390, 800), (1280, 800)]

fn open_at(screen: (Int, Int), address: Str) -> BrowserTab {
  tab = open_blank_tab()
  tab.resize(screen.0, screen.1)
  tab.set_reduced_motion(true)
  tab.visit(address)
  tab
}

// Expects just one message, which has these words and covers nothing.
fn expect_message(tab: BrowserTab, words: Str) {
  expect tab.count(css(message)) == 1 and tab.has_text(css(message), words)
  box = tab.bounding_box(css(message))
  things = ":is(.top, main) button, .board, .request, .choir li, h1, #song-title"
  expect tab.bounding_boxes(css(things)).filter(thing => thing.overlaps(box)) == []
}

test "in quick play, only the latest result shows, and it covers nothing" {
  set_time_limit(180s)
  tab = open_at(each(screens), "/?deal=16")
  for round in 0..6 {
    play_rounds(tab, deal_16[round..round + 1])
    expect_message(tab, "{singers.name_of(round)} joins the choir")
  }
}
