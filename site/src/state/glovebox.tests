import test_tabs { css }
import ../player { badges, close_gap, determinant, open_page, tap }

with test_tabs

test "a badge outlasts a save by a tab that hadn't seen it" {
  tab = open_page()
  close_gap(tab)
  tab.store(:local, "badges", `{"badges":[{"determinant":5,"sketch":"─"}]}`)
  tab.reload()
  expect badges(tab) == ["3", "5"]
}

test "a badge outlasts a killed browser, which takes back its latest saves" {
  tab = open_page()
  close_gap(tab)
  tab.store(:local, "badges", none, is_heard: false)
  tab.reload()
  expect badges(tab) == ["3"]
}

test "a badge that there was no room for is saved with the next move" {
  tab = open_page()
  tab.set_storage_full(true)
  close_gap(tab)
  tab.set_storage_full(false)
  tap(tab, 0, 0)
  tab.reload()
  expect badges(tab) == ["3"]
}

// Swapping these crossings of the Grand Tour gives several numbers, and some of them twice.
const crossings = [(6, 2), (7, 2), (5, 3)]

type Crossing = Int where 0 <= it < 3
type Mishap = nothing | no_room | overwritten(is_heard: Bool)
data Turn { crossing: Crossing, mishap: Mishap, reloads: Bool }

test "whatever befalls the saves, each number has its badge, and is announced once" (
  turns: [Turn; 5],
) {
  set_time_limit(120s)
  tab = open_page()
  tab.click("Roads to finish")
  tab.click("The Grand Tour")
  tap(tab, 9, 5)
  tab.click(css(".toast button"))
  var found = Set.of([determinant(tab)])
  for turn in turns {
    earlier_save = tab.stored(:local, "badges")
    tab.set_storage_full(turn.mishap == :no_room)
    tap(tab, crossings[turn.crossing].0, crossings[turn.crossing].1)
    is_new = not found.has(determinant(tab))
    found.add(determinant(tab))
    expect tab.count(css(".toast")) == Int(is_new)
    if is_new { tab.click(css(".toast button")) }
    match turn.mishap {
      :nothing => {}
      :no_room => {
        tab.set_storage_full(false)
        tap(tab, 0, 0)
      }
      :overwritten(is_heard) => tab.store(:local, "badges", earlier_save, is_heard: is_heard)
    }

    if turn.reloads { tab.reload() }
    expect Set.of(badges(tab)) == found
  }
}
