import ./tangles { trefoil }

test "hills and inns only grow once there's a road" {
  wanted: Sight = each(:hill, :mountain, :inn)
  expect not cells.any(cell => sight(Board(), cell) == wanted)
  expect cells.any(cell => sight(trefoil, cell) == wanted)
}

test "nothing grows on a road" (cell: Cell) {
  expect trefoil.at(cell) == :meadow or sight(trefoil, cell) is none
}
