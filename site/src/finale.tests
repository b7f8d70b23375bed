import json
import test_tabs { css, open_tab }
import ./notation { anthem, game_after, nocturne }
import ./saves { open_saved, save_of }
import ./scenes { Listener, open_finale, place, play_rounds, text_of }
import ./speaker { Speaker }

with test_tabs, Speaker = Listener {}

test "the finale adds up the six rounds, and names the song" {
  tab = open_finale()
  expect text_of(tab, "#final-score, #best") == "375 | Your best is 375."
  expect tab.has_text(css("#praise"), "You met 5 of 6 requests.")
  expect tab.texts(css("tbody tr"))[4..]
    == ["Leaps of faith 2 of 2 ✓ 70", "Three in unison 1 of 2 25"]
  expect tab.has_text(css("#song-title"), "for Five Shining Hands")
}

test "the results praise five requests of six" {
  tab = open_tab("/?deal=16")
  play_rounds(tab, anthem)
  expect text_of(tab, "#praise") == "You met 5 of 6 requests. There wasn't a dry eye in the nave."
}

test "another game starts afresh, and a worse score leaves the best one alone" {
  tab = open_finale()
  tab.click("Play again")
  tab.click(css("dialog .danger"))
  expect text_of(tab, "#round, #score, .bead") == "Round 1 of 6 | Score 0"
  for _ in 0..6 {
    place(tab, [(1, 1), (2, 2), (3, 3), (4, 4)])
    tab.click(css("#record"))
  }

  expect text_of(tab, "#final-score").to_int() is some(score) and score < 375
  expect text_of(tab, "#best") == "Your best is 375."
}

test "a game that was finished before there were set lists has no stand-ins" {
  game = json.encode(game_after(16, nocturne))
  tab = open_saved(save_of(game))
  expect tab.count(css("tbody small")) > 0
  tab.close()
  older = open_saved(save_of(game.cut_text(`,"listed":`).0 + "}"))
  expect older.count(css("tbody tr")) == 6 and older.count(css("tbody small")) == 0
}
