import random
import test_tabs { css }
import ../player {
  badge_toasts, badges, captions, close_gap, determinant, dismiss_toasts, open_page, tap,
}

with test_tabs

test "a badge outlasts a save by a tab that hadn't seen it" {
  tab = open_page()
  close_gap(tab)
  tab.store(:local, "badges", `{"badges":[{"determinant":5,"sketch":"─"}]}`)
  tab.reload()
  expect badges(tab) == ["3", "5"]
}

test "a badge outlasts a killed browser, which takes back its latest saves" {
  tab = open_page()
  close_gap(tab)
  tab.store(:local, "badges", none, is_heard: false)
  tab.reload()
  expect badges(tab) == ["3"]
}

test "a badge that there was no room for is saved with the next move" {
  tab = open_page()
  tab.set_storage_full(true)
  close_gap(tab)
  tab.set_storage_full(false)
  tap(tab, 0, 0)
  tab.reload()
  expect badges(tab) == ["3"]
}

// Swapping these crossings of the Grand Tour gives several numbers, and some of them twice.
const crossings = [(6, 2), (7, 2), (5, 3), (6, 3), (7, 3), (6, 4)]

type Mishap = nothing | no_room | overwritten | overwritten_unheard

// A game takes seconds in Chromium, so this draws a few long ones.
test "whatever befalls the saves, each number has its badge, and is announced once" {
  set_time_limit(120s)
  var rng = random.new(each(1, 2, 3, 4))
  tab = open_page()
  tab.click("Roads to finish")
  tab.click("The Grand Tour")
  tap(tab, 9, 5)
  tab.click(css(".toast button"))
  var found = Set.of([determinant(tab)])
  for _ in 0..10 {
    (column, row) = crossings[rng.below(crossings.size)]
    mishap = Mishap.all[rng.below(Mishap.all.size)]
    earlier_save = tab.stored(:local, "badges")
    tab.set_storage_full(mishap == :no_room)
    tap(tab, column, row)
    is_new = not found.has(determinant(tab))
    found.add(determinant(tab))
    expect badge_toasts(tab) == Int(is_new)
    dismiss_toasts(tab)
    match mishap {
      :nothing => {}
      :no_room => {
        tab.set_storage_full(false)
        tap(tab, 0, 0)
      }
      :overwritten => tab.store(:local, "badges", earlier_save)
      :overwritten_unheard => tab.store(:local, "badges", earlier_save, is_heard: false)
    }

    if rng.below(3) == 0 { tab.reload() }
    expect Set.of(badges(tab)) == found and captions(tab).size == found.size
  }
}
