import test_tabs { css, open_blank_tab, open_tab }
import ./notation { nocturne }
import ./older_saves { older_nocturne }
import ./saves { open_saved, save_in, save_of }
import ./scenes { Listener, open_finale, open_third_round, place, play_rounds, text_of }
import ./speaker { Speaker }

with test_tabs, Speaker = Listener {}

const dealt = ".note-card strong, .request h2"

test "today's deal is the same for everyone" {
  tab = open_tab("/")
  tab.click("Today's deal")
  expect text_of(tab, dealt) == text_of(open_tab("/?deal=20270301", browser: "friend"), dealt)
  expect text_of(tab, dealt) != text_of(open_tab("/?deal=20270302", browser: "other"), dealt)
}

// A test begins at 09:00 UTC on 1 March, when it's still February in Hawaii.
test "today is the date on the player's own clock" {
  tab = open_blank_tab()
  tab.set_time_zone("Pacific/Honolulu")
  tab.visit("/")
  tab.click("Today's deal")
  expect text_of(tab, dealt) == text_of(open_tab("/?deal=20270228", browser: "friend"), dealt)
}

test "a challenge has the score and the deal" {
  tab = open_finale()
  tab.click("Challenge a friend")
  expect tab.copied() is some(text)
    and text.starts_with("I scored 375 ")
    and text.ends_with("/?deal=1")
}

test "a challenge promises the same set list only if the link has it" {
  tab = open_tab("/?deal=16")
  listed = text_of(tab, ".entry b")
  play_rounds(tab, nocturne)
  tab.click("Challenge a friend")
  (words, link) = (tab.copied() else "").cut_text("?deal=")
  expect words.contains("Try the same cards and set list: ")
  expect text_of(open_tab("/?deal={link else ""}", browser: "friend"), ".entry b") == listed
  tab.close()
  older = open_saved(save_of(older_nocturne))
  play_rounds(older, nocturne[4..])
  older.click("Challenge a friend")
  expect older.copied() is some(text) and text.contains("Try the same cards, with a new set list: ")
}

test "opening a link again doesn't restart its game" {
  tab = open_tab("/?deal=5")
  place(tab, [(1, 1)])
  tab.reload()
  tab.visit("/?deal=5")
  expect tab.count(css(".bead")) == 1 and tab.count(css("dialog")) == 0
}

test "a link asks before it replaces a game, and a broken one changes nothing" {
  tab = open_third_round()
  tab.visit("/?deal=soon")
  expect tab.is_visible("That link doesn't name a deal.")
  tab.visit("/?deal=5")
  tab.click("Keep my choir")
  expect text_of(tab, "#round") == "Round 3 of 6"
  tab.visit("/?deal=5")
  tab.click("Play them")
  expect text_of(tab, "#round") == "Round 1 of 6"
}

test "the lowest and highest deals have links" {
  tab = open_tab(each("/?deal=0", "/?deal=99999999"))
  expect text_of(tab, "#round") == "Round 1 of 6" and tab.count(css(".notice p")) == 0
}

test "a link to a number just beyond those opens the first screen, and says why" {
  tab = open_tab(each("/?deal=-1", "/?deal=100000000"))
  expect tab.is_visible("Begin") and text_of(tab, ".notice p") == "That link doesn't name a deal."
}

test "starting over asks first" {
  tab = open_third_round()
  tab.click("New game")
  tab.click("Keep my choir")
  expect text_of(tab, "#round") == "Round 3 of 6"
  tab.click("New game")
  tab.click("Start over")
  expect tab.is_visible("Begin")
}

test "a finished song isn't discarded without asking, and keeping it changes nothing" {
  tab = open_tab("/?deal=16")
  play_rounds(tab, nocturne)
  (title, save) = (text_of(tab, "#song-title"), save_in(tab))
  outcome = text_of(tab, "#song-title, .outcome, #play")
  tab.click(each("Play again", "New game"))
  expect tab.count(css("dialog")) == 1 and tab.has_text(css("dialog"), title)
  if each(true, false) { tab.click("Keep my song") } else { tab.press("escape") }
  expect text_of(tab, "#song-title, .outcome, #play") == outcome
  expect tab.count(css("dialog")) == 0 and save_in(tab) == save
}
