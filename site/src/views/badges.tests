import test_tabs { css }
import ../player {
  badge_toasts, badges, close_gap, determinant, draw_ring, open_page, store_map, tap,
}
import ../saves { open_with_saved }

with test_tabs

test "each new number earns a badge, and they're shown in order" {
  tab = open_page()
  expect tab.texts(css(".tally")) == ["0 badges"]
  close_gap(tab)
  expect badges(tab) == ["3"] and tab.is_visible("A new souvenir, for the number 3!")
  expect tab.texts(css(".wanted text")) == ["1", "5", "7", "9", "11", "13", "15"]
  tap(tab, 4, 2)
  expect badges(tab) == ["1", "3"] and tab.texts(css(".tally")) == ["2 badges"]
}

test "a number earns nothing the second time, even after a reload" {
  tab = open_page()
  close_gap(tab)
  expect badge_toasts(tab) == 1
  tab.reload()
  tab.click("Twist")
  tap(tab, 8, 2)
  tab.click("Undo")
  expect badges(tab) == ["3"] and badge_toasts(tab) == 0
}

test "two tabs add to one collection" {
  (here, there) = (open_page(), open_page())
  close_gap(here)
  draw_ring(there)
  tap(here, 4, 2)
  expect badges(here) == ["1", "3"] and badges(there) == ["1", "3"]
  expect badge_toasts(here) == 1
}

test "a badge outlasts its road, and brings it back" {
  tab = open_page()
  draw_ring(tab)
  close_gap(tab)
  tab.click("Clear")
  tab.click("Revisit badge 3, Trefoil")
  expect determinant(tab) == "3"
  tab.click("Road 1")
  tab.click("Revisit badge 3, Trefoil")
  expect determinant(tab) == "3"
}

test "one piece that closes two roads earns both badges" {
  tab = open_page()
  store_map(tab, ".╭╮\n╭═║╮\n╰║╯│\n.╰─.╮\n...╰╯")
  tab.click("Two bends")
  tap(tab, 3, 3)
  expect badges(tab) == ["1", "3"]
}

const three = `{"determinant":3,"sketch":".╭╮\n╭═║╮\n╰║╯│\n.╰─╯"}`
const five = `{"determinant":5,"sketch":"─"}`

test "a damaged collection keeps its badges, and none of them is awarded again" {
  damaged = each(
    "\{\"badges\":[{three},{three},{five}]}",
    "\{\"badges\":[{three},null,{five}]}",
    "\{\"badgez\":[{three},{five}]}",
    "\{\"badges\":[{three},{five},\{\"determinant\":1",
  )

  tab = open_with_saved([("badges", damaged)])
  expect badges(tab) == ["3", "5"]
  close_gap(tab)
  expect determinant(tab) == "3" and badge_toasts(tab) == 0
  tap(tab, 4, 2)
  expect badge_toasts(tab) == 1
  tab.reload()
  expect badges(tab) == ["1", "3", "5"] and tab.stored(:local, "badges.replaced") == damaged
}

test "a saved text with no badge in it is set aside, and a new collection begins" {
  tab = open_with_saved([("badges", "scribble")])
  close_gap(tab)
  tab.reload()
  expect badges(tab) == ["3"] and tab.stored(:local, "badges.unread") == "scribble"
}

test "a badge that has lost its map leaves the player's map alone" {
  tab = open_with_saved([("badges", `{"badges":[{"determinant":5}]}`)])
  close_gap(tab)
  tab.click("Revisit badge 5, Unnamed")
  expect determinant(tab) == "3"
}

test "a badge that another tab has just saved is neither awarded again nor lost" {
  tab = open_page()
  tab.store(:local, "badges", "\{\"badges\":[{three},{five}]}", is_heard: false)
  close_gap(tab)
  expect badges(tab) == ["3", "5"] and badge_toasts(tab) == 0
}

test "a number earns one badge even when the browser won't save it" {
  tab = open_page()
  tab.set_storage_full(true)
  close_gap(tab)
  tap(tab, 4, 2)
  tap(tab, 4, 2)
  expect badges(tab) == ["1", "3"] and badge_toasts(tab) == 2
}
