// Roads that are drawn with Shift and the arrows.
import random
import test_tabs { BrowserTab, css, open_tab, wait }
import ./player { badges, determinant, drag, headline, lanes, open_empty_map, open_page, saved_map }
import ./rules/board { Cell }
import ./rules/laying { laid }
import ./rules/road { closed_roads }
import ./rules/stroke { Stroke }
import ./rules/tangles { large_tangle }

with test_tabs

// Presses an arrow on the map for each letter, with Shift if it's a capital.
fn arrows(tab: BrowserTab, letters: Str) {
  tab.focus(css(".land"))
  for i, letter in letters.lower_ascii().bytes {
    name = ["up", "right", "down", "left"].first_where(word => word[0] == letter)
      else panic("not an arrow")
    tab.press(if letter == letters[i] { "{name}" } else { "shift+{name}" })
  }
}

// From column 7, row 6, this makes a trefoil's three crossings, and "RR" then closes it.
const open_trefoil = "RRUUULLLLLDDRRRUUULLDDDD"

fn begin_trefoil() -> BrowserTab {
  tab = open_empty_map()
  arrows(tab, "dd" + open_trefoil)
  tab
}

test "a trefoil that's drawn by keyboard is woven, and only that earns a badge" {
  tab = begin_trefoil()
  unclosed = saved_map(tab)
  arrows(tab, "RR")
  expect determinant(tab) == "3" and headline(tab) == "You tied the trefoil!"
  tab.click("Undo")
  expect determinant(tab) == "?" and saved_map(tab) == unclosed and lanes(tab) == 25
  tab.click("Redo")
  expect determinant(tab) == "3" and badges(tab) == ["3"]
}

test "a run that passes through its first field ties the trefoil that a drag does" {
  tab = open_empty_map()
  arrows(tab, "u" + "LLLDDRRRUUULLDDDDRRRRUUULL")
  expect determinant(tab) == "3" and headline(tab) == "You tied the trefoil!"
  walked = saved_map(tab)
  expect closed_roads(walked).size == 1
  tab.click("Clear")
  drag(tab, [(6, 2), (3, 2), (3, 4), (6, 4), (6, 1), (4, 1), (4, 5), (8, 5), (8, 2), (6, 2)])
  expect saved_map(tab) == walked
}

test "the crossings of an earlier run aren't woven" {
  tab = begin_trefoil()
  arrows(tab, "udRR")
  expect determinant(tab) == "1"
}

test "closing a road by keyboard leaves the crossings that the player chose" {
  tab = open_page()
  arrows(tab, "u")
  tab.press("enter")
  before = saved_map(tab)
  arrows(tab, "dddRR")
  for cell in [Cell(4, 2), Cell(6, 2), Cell(4, 4)] {
    expect saved_map(tab).at(cell) == before.at(cell)
  }

  expect determinant(tab) == "1"
}

test "wherever a run begins on a large road, it leaves the map that a drag from there would" {
  set_time_limit(120s)
  seed = u32(each(1..=4))
  var rng = random.new(seed)

  // This starts from the border, so that the road doesn't meet its own tail before the end.
  steps = closed_roads(large_tangle(seed))[0].steps
  lap = steps[1..] + steps[..1]
  letters = lap.map(step => "{"URDL"[Int(step.exit)..Int(step.exit) + 1]}").join("")
  older = if seed == 1 { 0 } else { rng.below(lap.size - 20) }

  tab = open_empty_map()
  arrows(tab, "uuullll" + letters[..older])
  tab.click("Draw")
  var stroke = Stroke(lap[older].cell)
  for step in lap[older..] { _ = stroke.step(step.exit) }
  before = saved_map(tab)
  dragged = laid(stroke, before, before)
  arrows(tab, letters[older..])
  expect saved_map(tab) == dragged
  expect badges(tab) == [closed_roads(dragged)[0].determinant().with_commas()]
}

table Interlude               | breaks_run: Bool {
  pause                       | false
  shift_alone                 | false
  escape                      | false
  nothing_to_redo             | false
  other_tab_opens             | false
  storage_fills               | false
  same_tool                   | true
  other_tool                  | true
  reload                      | true
  taps                        | true
  undo_and_redo               | true
  other_tab_builds            | true
  other_tab_undoes_and_redoes | true
  unheard_undo_and_redo       | true
}

fn press_all(tab: BrowserTab, keys: [Str]) {
  for name in keys { tab.press_in(css(".land"), name) }
}

test "a run goes on until a tool is picked, the page reloads or something else changes the map" {
  set_time_limit(120s)
  interlude = Interlude.all[each(0..Interlude.all.size)]
  there_and_back = ["ctrl+z", "ctrl+shift+z"]
  tab = begin_trefoil()
  match interlude {
    :pause => wait(1m)
    :shift_alone => tab.press("shift")
    :escape => tab.press("escape")
    :nothing_to_redo => tab.press("ctrl+shift+z")
    :other_tab_opens => arrows(open_page(), "l")
    :storage_fills => tab.set_storage_full(true)
    :same_tool => tab.click("Draw")
    :other_tool => tab.press("2")
    :reload => {
      tab.reload()

      // The cursor starts over, and follows the road from there to its end.
      arrows(tab, "UULLDDDD")
    }
    :taps => press_all(tab, ["enter", "enter"])
    :undo_and_redo => press_all(tab, there_and_back)
    :other_tab_builds => arrows(open_page(), "rrrrR")
    :other_tab_undoes_and_redoes => press_all(open_page(), there_and_back)
    :unheard_undo_and_redo => {
      other = open_tab("/", browser: "other")
      other.store(:unsent, "journal", tab.stored(:unsent, "journal"))
      press_all(other, there_and_back)
      tab.store(:unsent, "journal", other.stored(:unsent, "journal"), is_heard: false)
    }
  }

  arrows(tab, "RR")
  expected = if interlude.breaks_run { "1" } else { "3" }
  expect determinant(tab) == expected and badges(tab) == [expected]
}

test "a run goes on past a press against the border, with any tool that lays road" {
  tab = open_empty_map()
  tab.click(each("Draw", "Bend"))
  arrows(tab, "d" + "RRUUULLLLLDDRRRUUU" + "UU" + "LLDDDDRR")
  expect determinant(tab) == "3"
}

test "the Guidebook says that a run is woven" {
  tab = open_page()
  tab.click("Guidebook")
  expect tab.has_text(css("dialog"), "A run of Shift+arrow presses is woven like one stroke")
}
