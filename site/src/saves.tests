// What an earlier visit left in the browser, for the page's tests.
import json
import test_tabs { BrowserTab, open_blank_tab }
import ./rules/souvenirs { Badge }
import ./rules/tangles { closed_climber, closed_clover }

// A player has won these on the first two ready-made roads.
pub const old_badges = [
  Badge { determinant: 3, sketch: closed_clover.sketch() },
  Badge { determinant: 5, sketch: closed_climber.sketch() },
]

pub fn store_badges(tab: BrowserTab, won: [Badge]) {
  tab.store(:local, "badges", "\{\"badges\":{json.encode(won)}}")
}

// Opens a quiet page, with each text saved under its name.
pub fn open_with_saved(texts: [(Str, Str)]) -> BrowserTab {
  tab = open_blank_tab()
  for (name, text) in texts { tab.store(:local, name, text) }
  tab.visit("/")
  tab.set_frame_rate(2)
  tab
}
