import json
import random
import test_tabs { BrowserTab, css, open_tab }
import ../player { close_gap, determinant, drag, draw_ring, lanes, open_page, store_map, tap }
import ../rules/tangles { ring_sketch }

with test_tabs

test "a stroke and a clearing are each one step to undo and redo" {
  tab = open_page()
  close_gap(tab)
  tab.click("Clear")
  expect lanes(tab) == 0 and tab.is_disabled("Clear")
  tab.click("Undo")
  expect determinant(tab) == "3"
  tab.click("Undo")
  expect lanes(tab) == 24 and tab.is_disabled("Undo")
  tab.click("Redo")
  expect determinant(tab) == "3"
}

test "a tap that changes nothing isn't a step" {
  tab = open_page()
  tab.click("Erase")
  tap(tab, 0, 0)
  expect tab.is_disabled("Undo")
}

test "the map outlasts a reload, and one that can't be read gives way to the first map" {
  tab = open_page()
  close_gap(tab)
  tab.reload()
  expect determinant(tab) == "3"
  store_map(tab, "not a map")
  tab.reload()
  expect lanes(tab) == 24
}

test "the map outlasts a killed browser, which takes back its latest local saves" {
  tab = open_page()
  close_gap(tab)
  for name in tab.stored_keys(:local) { tab.store(:local, name, none, is_heard: false) }
  tab.reload()
  expect determinant(tab) == "3"
}

test "a map that can't be read is set aside by the next save" {
  tab = open_page()
  store_map(tab, "╭╮x\n╰╯")
  tab.reload()
  close_gap(tab)
  expect tab.stored(:unsent, "journal.unread") == `{"land":"╭╮x\n╰╯"}`
}

test "a map that an earlier version saved is built on, and left as it was" {
  tab = open_page()
  tab.store(:local, "map", json.encode(ring_sketch))
  tab.reload()
  tap(tab, 11, 6)
  tab.reload()
  expect lanes(tab) == 5 and tab.stored(:local, "map") == json.encode(ring_sketch)
}

test "another tab's road shows here, and is a step of its own to undo and redo" {
  (here, there) = (open_page(), open_page())
  close_gap(here)
  draw_ring(there)
  expect lanes(here) == 30
  here.click("Undo")
  expect lanes(here) == 26 and lanes(there) == 26
  there.click("Redo")
  expect lanes(here) == 30
}

test "a tab that has slept through another's road doesn't build over it" {
  tab = open_page()
  store_map(tab, ring_sketch, is_heard: false)
  tap(tab, 11, 6)
  expect lanes(tab) == 5
}

type Edit = tap | drag | enter | shift_arrow | undo

test "each kind of edit saves the same, whether or not the tab heard the save before it" {
  kind = each(Edit.tap, :drag, :enter, :shift_arrow, :undo)
  saves = [true, false].map(is_heard => {
    tab = open_tab("/", browser: "heard: {is_heard}")
    tap(tab, 11, 0)
    store_map(tab, ring_sketch, is_heard: is_heard)
    match kind {
      :tap => tap(tab, 1, 1)
      :drag => drag(tab, [(1, 1), (4, 1)])
      :enter => tab.press("enter")
      :shift_arrow => tab.press("shift+down")
      :undo => tab.press("ctrl+z")
    }

    tab.reload()
    (lanes(tab), tab.count(css(".barrier")))
  })

  expect saves[0] == saves[1]
}

test "roads can still be built when the browser won't save them" {
  tab = open_page()
  tab.set_storage_full(true)
  close_gap(tab)
  expect determinant(tab) == "3"
}

test "a look at a badge doesn't cost the road that was being built" {
  tab = open_page()
  close_gap(tab)
  tab.click("Clear")
  drag(tab, [(0, 0), (9, 0)])
  tab.click("Revisit badge 3, Trefoil")
  tab.reload()
  expect tab.is_enabled("Undo")
  tab.click("Undo")
  expect lanes(tab) == 10
}

type Move = lay | clear | open_tour | revisit_badge | reload

// This is enough to tell apart the maps that those moves make.
fn look(tab: BrowserTab) -> (Int, Int) {
  (lanes(tab), tab.count(css(".land .bridge, .land .paved")))
}

test "whatever replaces a map, in whichever tab, Undo leads back to it, and Redo returns" {
  set_time_limit(120s)
  var rng = random.new(each(1, 2, 3))
  tabs = [open_page(), open_page()]
  close_gap(tabs[0])
  var seen: List<(Int, Int)> = [look(tabs[0])]
  for turn in 0..12 {
    tab = tabs[rng.below(2)]
    match Move.all[rng.below(Move.all.size)] {
      :lay => tap(tab, turn, 6)
      :clear => if tab.is_enabled("Clear") { tab.click("Clear") }
      :open_tour => for label in ["Roads to finish", "The Grand Tour"] { tab.click(label) }
      :revisit_badge => tab.click("Revisit badge 3, Trefoil")
      :reload => tab.reload()
    }

    if look(tab) != seen.last() { seen.push(look(tab)) }
  }

  for (button, maps) in [("Undo", seen.reversed()), ("Redo", seen)] {
    for expected in maps[1..] {
      tab = tabs[rng.below(2)]
      expect tab.is_enabled(button)
      tab.click(button)
      expect look(tab) == expected
    }
  }
}
