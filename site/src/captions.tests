// The names under the badges.
import test_tabs { BrowserTab, css, open_blank_tab }
import ./player {
  badges, build, captions, close_gap, close_tour, determinant, headline, lanes, open_quiet_page,
  saved_map, tap, try_it,
}
import ./rules/knot_table { Knot }
import ./rules/pictures { pictured }
import ./rules/souvenirs { Badge }
import ./rules/tangles {
  cinquefoil_sketch, closed_climber, ring_sketch, three_roads_sketch, undecided_sketch,
}
import ./saves { old_badges, store_badges }
import ./windows { is_inside, open_phone, open_window, sized }

with test_tabs

test "each badge gets a caption as it's won, and the empty places get none" {
  tab = open_quiet_page()
  expect tab.count(css(".wanted")) == 8 and captions(tab) == []
  close_gap(tab)
  expect captions(tab) == ["Trefoil"] and tab.is_visible("A new souvenir, for the number 3!")
  tap(tab, 6, 2)
  expect badges(tab) == ["1", "3"] and captions(tab) == ["Plain ring", "Trefoil"]
}

fn expect_three_tours(tab: BrowserTab) {
  expect badges(tab) == ["5", "15", "459"]
  expect captions(tab) == ["Figure-eight", "Endless knot", "Unnamed"]
}

test "the captions are the same after Clear, after a reload and in a second tab" {
  set_time_limit(120s)
  (tab, watching) = (open_quiet_page(), open_quiet_page())
  close_tour(tab, "The Grand Tour", 9, 5)
  close_tour(tab, "Pilgrim's Way", 6, 5)
  close_tour(tab, "Climber's Circuit", 3, 5)
  expect_three_tours(tab)
  tab.click("Clear")
  expect_three_tours(tab)
  tab.reload()
  for shown in [tab, watching, open_quiet_page()] { expect_three_tours(shown) }
}

test "a screen reader hears the caption after the number, and a tap on it revisits the badge" {
  tab = open_quiet_page()
  close_tour(tab, "Climber's Circuit", 3, 5)
  tab.click("Clear")
  expect tab.name_of(css("button:has(.enamel)")) == "Revisit badge 5, Figure-eight"
  tab.tap(css(".knot-name", text: "Figure-eight"))
  expect saved_map(tab) == closed_climber and determinant(tab) == "5"
  tab.click("Undo")
  expect saved_map(tab).is_empty() and lanes(tab) == 0
}

test "badges from before the captions get theirs, unannounced, and their save is left alone" {
  tab = open_blank_tab()
  store_badges(tab, old_badges)
  saved = tab.stored(:local, "badges")
  tab.visit("/")
  expect badges(tab) == ["3", "5"] and captions(tab) == ["Trefoil", "Figure-eight"]
  expect tab.count(css(".toast")) == 0 and tab.stored(:local, "badges") == saved
}

test "a later road with the same number leaves a caption alone" {
  set_time_limit(120s)
  tab = open_quiet_page()
  for sketch in [undecided_sketch, cinquefoil_sketch, ring_sketch] { build(tab, sketch) }
  expect headline(tab) == "A plain ring"
  close_tour(tab, "Climber's Circuit", 3, 5)
  expect badges(tab) == ["1", "5"] and captions(tab) == ["Unnamed", "Cinquefoil"]
}

test "on a map with several roads, each caption names the road that a tap on it shows" {
  tab = open_quiet_page()
  build(tab, three_roads_sketch)
  expect badges(tab) == ["1", "5"] and captions(tab) == ["Plain ring", "Cinquefoil"]
  tab.click("Revisit badge 1, Plain ring")
  expect headline(tab) == "A plain ring"
  tab.click("Revisit badge 5, Cinquefoil")
  expect headline(tab) == "You tied the cinquefoil!"
}

test "a caption follows its badge's map, if another tab's save replaces that" {
  tab = open_quiet_page()
  close_tour(tab, "Climber's Circuit", 3, 5)
  store_badges(tab, [Badge { determinant: 5, sketch: cinquefoil_sketch }])
  expect captions(tab) == ["Cinquefoil"]
  tab.click("Revisit badge 5, Cinquefoil")
  expect headline(tab) == "You tied the cinquefoil!"
}

fn expect_tidy_rows(tab: BrowserTab) {
  [places, pictures, names] = [".enamel, .wanted", ".enamel", ".knot-name"].map(
    part => tab.bounding_boxes(css(part))
  ) else panic("a part is missing")

  // There are four to a row, and they're level.
  for i, place in places {
    first = places[i - i % 4]
    expect place.y == first.y and (place.height - first.height).abs() < 0.1
    expect (place.x == places[0].x) == (i % 4 == 0)
  }

  // A line of 11 px is 13.2 px high.
  expect names.size == pictures.size
  for i, name in names {
    expect name.x == pictures[i].x and name.y > pictures[i].y + pictures[i].height
    expect name.height >= 13.2 and (places + names[..i]).filter(box => box.overlaps(name)) == []
  }

  expect not tab.overflows_horizontally(css("html, section:has(.enamel), .knot-name"))
}

test "in each layout, a long caption is level with a short one, and can be read past the toasts" {
  set_time_limit(120s)
  window = each(sized(1280.0, 800.0), sized(390.0, 800.0), sized(667.0, 375.0))
  has_touch_screen = each(false, true)
  tab = if has_touch_screen { open_phone(window) } else { open_window(window) }
  tab.set_reduced_motion(true)
  try_it(tab, :miller_institute)
  tap(tab, 7, 5)
  tap(tab, 4, 2)
  expect badges(tab) == ["5", "11"] and captions(tab) == ["Figure-eight", "Miller Institute knot"]
  tab.scroll_by(css(".signpost"), 0.0, 2000.0)
  expect_tidy_rows(tab)
  others = tab.bounding_boxes(css(".toast, .stage"))
  expect tab.count(css(".toast")) == 3
  for name in tab.bounding_boxes(css(".knot-name")) {
    expect is_inside(name, window) and others.filter(box => box.overlaps(name)) == []
  }
}

test "every name fits under its badge, down to the narrowest window of each layout" {
  set_time_limit(120s)
  tab = open_phone(sized(1280.0, 800.0))
  tab.set_reduced_motion(true)
  var shown = Set<Text>()

  // Up to three knots share a number, so it takes three collections to show them all.
  for turn in 0..3 {
    won = Knot.all.filter(knot => {
      Knot.all.filter(other => other.determinant == knot.determinant).find(knot) == turn
    })

    store_badges(
      tab,
      won.map(knot => Badge { determinant: knot.determinant, sketch: pictured(knot).sketch() }) + [
        Badge { determinant: 1, sketch: three_roads_sketch },
        Badge { determinant: 459, sketch: "" },
      ],
    )

    for words in captions(tab) { shown.add(words) }
    for (width, height) in [
      (1280, 800), (961, 700), (390, 800), (320, 640), (667, 375), (560, 375), (601, 600),
    ] {
      tab.resize(width, height)
      expect_tidy_rows(tab)
    }
  }

  expect shown.size == Knot.all.size + 2
}
