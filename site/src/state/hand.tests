import test_tabs { BrowserTab, css }
import ../player {
  Pointer, begin_drag, close_gap, determinant, drag, drag_on, drag_through, lanes, open_page,
  saved_map, store_map,
}
import ../rules/board { cells, sketched }
import ../rules/geometry { Point, middle }
import ../views/toolbox { Slot }
import ../windows { open_window, sized }

with test_tabs

test "a palm that the browser rejects doesn't end a stroke" {
  tab = open_page()
  begin_drag(tab, [(0, 0), (2, 0)])
  tab.finger_down(css(".land"), 1050.0, 650.0)
  tab.cancel_touch()
  tab.pointer_up()
  expect lanes(tab) == 27
}

type Ending = stays | lifts | is_canceled

test "whatever a second pointer does, and whenever, the first lays just its own road" {
  (when, does_move, ending) =
    (each(0, 2), each(false, true), each(Ending.stays, :lifts, :is_canceled))
  tab = open_page()
  begin_drag(tab, [(0, 0), (when, 0)])
  tab.finger_down(css(".land"), 1050.0, 650.0)
  if does_move { tab.finger_move(css(".land"), 1050.0, 250.0) }
  match ending {
    :stays => {}
    :lifts => tab.finger_up()
    :is_canceled => tab.cancel_touch()
  }

  drag_on(tab, 3, 0)
  tab.pointer_up()
  expect lanes(tab) == 28 and tab.is_enabled("Undo")
}

// Fields are small here, so a slip easily leaves one.
const small_window = sized(390.0, 800.0)

// How many of the map's units there are in a pixel of the screen.
fn pixel(tab: BrowserTab) -> F64 { 1200.0 / tab.bounding_box(css(".land")).width }

// Touches a field 2 px inside its right edge, slides 6 px right, and gives the fields that changed.
fn slip(tab: BrowserTab, cell: Cell) -> List<Cell> {
  before = saved_map(tab)
  edge = middle(cell).x + 50.0
  points = [-2.0, 4.0].map(pixels => Point { x: edge + pixels * pixel(tab), y: middle(cell).y })
  drag_through(tab, :finger, points)
  after = saved_map(tab)
  cells.filter(other => after.at(other) != before.at(other))
}

test "a tap that slips off a crossing swaps it" {
  tab = open_window(small_window)
  close_gap(tab)
  expect slip(tab, Cell(6, 2)) == [Cell(6, 2)]
  expect saved_map(tab).at(Cell(6, 2)) == :bridge_down and determinant(tab) == "1"
}

test "a tap that slips erases one field, or places one bend" {
  tab = open_window(small_window)
  close_gap(tab)
  tab.click("Erase")
  expect slip(tab, Cell(6, 5)) == [Cell(6, 5)] and saved_map(tab).at(Cell(6, 5)) == :meadow
  tab.click("Bend")
  expect slip(tab, Cell(0, 0)) == [Cell(0, 0)] and saved_map(tab).at(Cell(0, 0)).piece == :bend
}

test "a finger that slides to the middle of the next field lays two straights" {
  tab = open_window(small_window)
  tab.click("Clear")
  drag(tab, [(0, 0), (1, 0)], pointer: :finger)
  expect saved_map(tab) == sketched("──")
}

const lone_bend = ".\n.╭"

// Presses 1 px inside a corner of the lone bend's field, and goes through points that are so many
// pixels outward from there. It gives the map that results, and where the cursor is.
fn wander(
  tab: BrowserTab,
  pointer: Pointer,
  corner: (F64, F64),
  path: [(F64, F64)],
) -> (Board, Text) {
  store_map(tab, lone_bend)
  scale = pixel(tab)
  points = ([(0.0, 0.0)] + path).map(((dx, dy)) => Point {
    x: 150.0 + corner.0 * (50.0 + (dx - 1.0) * scale),
    y: 150.0 + corner.1 * (50.0 + (dy - 1.0) * scale),
  })

  drag_through(tab, pointer, points)
  (saved_map(tab), tab.texts(css(".whereabouts")).join(""))
}

const corners = [(1.0, 1.0), (-1.0, 1.0), (-1.0, -1.0), (1.0, -1.0)]

// The last travels much more than 10 px in all, but never gets that far away.
const slips: List<List<(F64, F64)>> = [
  [(9.8, 0.0)],
  [(0.0, 9.8)],
  [(6.9, 6.9)],
  [(9.0, 0.0), (-9.0, 0.0), (0.0, 9.0)],
]

test "with any tool, a press that stays within 10 px does just what a still tap does" {
  set_time_limit(120s)
  pointer = each(Pointer.finger, :mouse)
  tab = open_window(small_window)
  for slot in Slot.all {
    tab.click(slot.label)
    still = wander(tab, pointer, corners[0], [])
    for i, path in slips {
      expect wander(tab, pointer, corners[(i + Int(slot)) % corners.size], path) == still
    }
  }
}

test "a press that has gone 10 px is a drag, even if it comes back" {
  pointer = each(Pointer.finger, :mouse)
  tab = open_window(small_window)
  expect wander(tab, pointer, corners[0], [(10.2, 0.0)]).0 == sketched(".\n.╭─")
  expect wander(tab, pointer, corners[0], [(10.2, 0.0), (6.0, 0.0)]).0 == sketched(".\n.╭─")
  expect wander(tab, pointer, corners[0], [(-7.3, -7.3), (0.0, 6.0)]).0 == sketched(".\n.╭\n.│")

  // What it touched on the way counts too.
  tab.click("Bend")
  expect wander(tab, pointer, corners[0], [(6.0, 0.0), (-12.0, 0.0)]).0 == sketched(lone_bend)
}
