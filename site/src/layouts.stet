// The windows that the page lays itself out for.
//
// With no media query, it has three columns: the tools, the stage and the panel. The stage is the
// sky and the map. A `narrow` window has them in one column, unless it's a `sideways_phone` or a
// `squat_window`, where the stage is on the left and the rest scrolls beside it. The other rows
// adjust one of those three arrangements, and a window may match several.
//
// A stylesheet can't refer to a query by name, so it repeats the query from here. To move a
// boundary, change its row, and then the sheets that the row lists. layouts.tests fails until they
// agree, but it's for you to keep neighboring rows, such as the squat and the tall, edge to edge.
pub table Layout    | query: Str                                        | repeated_in: Str {
  narrow            | "(max-width: 960px)"                              | "app toolbox"
  sideways_phone    | "(560px <= width <= 960px) and (height <= 480px)" | "app atlas badges flight guidebook signpost toolbox tour_menu"
  squat_window      | "(600px < width <= 960px) and (aspect-ratio >= 9/10)" | "app atlas badges flight signpost toolbox"

  // In one column, these decide how large the stage is, and whether the toasts go to the top.
  tall_window       | "(600px < width <= 960px) and (aspect-ratio < 9/10)" | "app"
  upright_phone     | "(width <= 600px) and (aspect-ratio <= 3/5)"      | "app signpost"
  tall_phone        | "(width <= 600px) and (aspect-ratio <= 1/2) and (height >= 780px)" | ""
  slim_phone        | "(width <= 430px) and (height > 480px)"           | "app"

  // Either of these makes the stage small, by its width or by its height.
  phone_width       | "(max-width: 600px)"                              | "flight"
  middling_height   | "(width <= 960px) and (480px < height < 800px)"   | "flight"

  // These shrink the tools, let a new goal scroll into view, and leave room after the badges.
  low_window        | "(max-height: 670px)"                             | "toolbox"
  room_to_scroll    | "(height > 480px)"                                | ""
  wide_touch_screen | "(width > 960px) and (pointer: coarse)"           | "badges"
}

// Code needn't repeat a query. sky.stet asks here for its height, and atlas.stet before it scrolls.
pub fn Layout.applies(self) -> Bool { Window.matches_media(@query) }
