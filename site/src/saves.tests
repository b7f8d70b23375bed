// Reads and writes the browser's save, as another tab or an earlier visit would.
import test_tabs { BrowserTab, open_blank_tab }

// This isn't imported from the page, so that moving everyone's saves would fail the tests.
const storage_key = "choir"

pub fn save_in(tab: BrowserTab) -> Text? { tab.stored(:local, storage_key) }

pub fn store_save(tab: BrowserTab, save: Str?, is_heard: Bool = true) {
  tab.store(:local, storage_key, save, is_heard: is_heard)
}

// A save that has just this game, and the best score if one is given.
pub fn save_of(game_json: Str, best_score: Int? = none) -> Text {
  best = if best_score is some(score) { `,"best_score":` + "{score}" } else { "" }
  `{"game":` + game_json + best + "}"
}

pub fn open_saved(save: Str) -> BrowserTab {
  tab = open_blank_tab()
  store_save(tab, save)
  tab.visit("/")
  tab
}
