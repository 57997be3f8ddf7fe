import test_tabs
import ../player { badges, close_gap, open_page, tap }

with test_tabs

test "a badge outlasts a save by a tab that hadn't seen it" {
  tab = open_page()
  close_gap(tab)
  tab.store(:local, "badges", `{"badges":[{"determinant":5,"sketch":"─"}]}`)
  tab.reload()
  expect badges(tab) == ["3", "5"]
}

test "a badge outlasts a killed browser, which takes back its latest saves" {
  tab = open_page()
  close_gap(tab)
  tab.store(:local, "badges", none, is_heard: false)
  tab.reload()
  expect badges(tab) == ["3"]
}

test "a badge that there was no room for is saved with the next move" {
  tab = open_page()
  tab.set_storage_full(true)
  close_gap(tab)
  tab.set_storage_full(false)
  tap(tab, 0, 0)
  tab.reload()
  expect badges(tab) == ["3"]
}
