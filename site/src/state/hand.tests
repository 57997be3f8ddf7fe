import test_tabs { css }
import ../player { begin_drag, lanes, open_page, point }

with test_tabs

test "a palm that the browser rejects doesn't end a stroke" {
  tab = open_page()
  begin_drag(tab, [(0, 0), (2, 0)])
  tab.finger_down(css(".land"), 1050.0, 650.0)
  tab.cancel_touch()
  tab.pointer_up()
  expect lanes(tab) == 27
}

type Ending = stays | lifts | is_canceled

test "whatever a second pointer does, and whenever, the first lays just its own road" {
  (when, does_move, ending) =
    (each(0, 2), each(false, true), each(Ending.stays, :lifts, :is_canceled))
  tab = open_page()
  begin_drag(tab, [(0, 0), (when, 0)])
  tab.finger_down(css(".land"), 1050.0, 650.0)
  if does_move { tab.finger_move(css(".land"), 1050.0, 250.0) }
  match ending {
    :stays => {}
    :lifts => tab.finger_up()
    :is_canceled => tab.cancel_touch()
  }

  point(tab, 3, 0)
  tab.pointer_up()
  expect lanes(tab) == 28 and tab.is_enabled("Undo")
}
