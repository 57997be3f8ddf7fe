import test_tabs { BrowserTab, css, wait }
import ../player { close_gap, open_page }

with test_tabs

fn car_cell(tab: BrowserTab) -> (Int, Int) {
  transform = tab.attribute(css(".car"), "transform") else panic("the car is nowhere")
  numbers =
    transform.cut(')').0.replace("translate(", "").split(' ').list().filter_map(n => n.to_float())
  (numbers[0].to_int_clamped() / 100, numbers[1].to_int_clamped() / 100)
}

test "the car tours a closed road, and goes under and over by turns" {
  set_time_limit(120s)
  tab = open_page()
  tab.set_frame_rate(10)
  expect tab.count(css(".car")) == 0
  close_gap(tab)
  var seen = List<((Int, Int), Bool)>()
  for _ in 0..34 {
    wait(500ms)
    sighting = (car_cell(tab), tab.count(css(".car.beneath")) == 1)
    if [(4, 2), (6, 2), (4, 4)].has(sighting.0) and seen.last() != sighting { seen.push(sighting) }
  }

  expect seen.map(sighting => sighting.0) == [(6, 2), (4, 4), (4, 2), (6, 2), (4, 4), (4, 2)]
  expect seen.map(sighting => sighting.1) == [true, false, true, false, true, false]
}
