import test_tabs { BrowserTab, css }
import ../player { begin_drag, close_gap, determinant, lanes, open_page, point, saved_map }
import ../rules/board { cells, sketched }

with test_tabs

test "a palm that the browser rejects doesn't end a stroke" {
  tab = open_page()
  begin_drag(tab, [(0, 0), (2, 0)])
  tab.finger_down(css(".land"), 1050.0, 650.0)
  tab.cancel_touch()
  tab.pointer_up()
  expect lanes(tab) == 27
}

type Ending = stays | lifts | is_canceled

test "whatever a second pointer does, and whenever, the first lays just its own road" {
  (when, does_move, ending) =
    (each(0, 2), each(false, true), each(Ending.stays, :lifts, :is_canceled))
  tab = open_page()
  begin_drag(tab, [(0, 0), (when, 0)])
  tab.finger_down(css(".land"), 1050.0, 650.0)
  if does_move { tab.finger_move(css(".land"), 1050.0, 250.0) }
  match ending {
    :stays => {}
    :lifts => tab.finger_up()
    :is_canceled => tab.cancel_touch()
  }

  point(tab, 3, 0)
  tab.pointer_up()
  expect lanes(tab) == 28 and tab.is_enabled("Undo")
}

fn open_phone() -> BrowserTab {
  tab = open_page()
  tab.resize(390, 800)
  tab.set_frame_rate(2)
  tab
}

// How many of the map's units there are in a pixel of the screen.
fn pixel(tab: BrowserTab) -> F64 { 1200.0 / tab.bounding_box(css(".land")).width }

// Touches a field 2 px inside its right edge, slides 6 px right, and gives the fields that changed.
fn slip(tab: BrowserTab, cell: Cell) -> List<Cell> {
  before = saved_map(tab)
  edge = middle(cell).x + 50.0
  tab.finger_down(css(".land"), edge - 2.0 * pixel(tab), middle(cell).y)
  tab.finger_move(css(".land"), edge + 4.0 * pixel(tab), middle(cell).y)
  tab.finger_up()
  after = saved_map(tab)
  cells.filter(other => after.at(other) != before.at(other))
}

test "a tap that slips off a crossing swaps it" {
  tab = open_phone()
  close_gap(tab)
  expect slip(tab, Cell(6, 2)) == [Cell(6, 2)]
  expect saved_map(tab).at(Cell(6, 2)) == :bridge_down and determinant(tab) == "1"
}

test "a tap that slips erases one field, or places one bend" {
  tab = open_phone()
  close_gap(tab)
  tab.click("Erase")
  expect slip(tab, Cell(6, 5)) == [Cell(6, 5)] and saved_map(tab).at(Cell(6, 5)) == :meadow
  tab.click("Bend")
  expect slip(tab, Cell(0, 0)) == [Cell(0, 0)] and saved_map(tab).at(Cell(0, 0)).piece == :bend
}

test "a finger that slides to the middle of the next field lays two straights" {
  tab = open_phone()
  tab.click("Clear")
  tab.finger_down(css(".land"), 50.0, 50.0)
  tab.finger_move(css(".land"), 150.0, 50.0)
  tab.finger_up()
  expect saved_map(tab) == sketched("──")
}
