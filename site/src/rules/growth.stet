// What grows in the fields. It depends only on the map, so a map always has the same scenery.
import random
import ./board { Board, Cell, cells }
import ./tile { Side }

pub type Sight = flowers | sheep | pine | forest | lake | hill | mountain | inn

// What each field will become once a road comes near.
type Soil = village | hollow | woodland | pasture | upland | rock

const soils: List<Soil> = survey()

fn survey() -> List<Soil> {
  var rng = random.new(11)
  cells.map(cell => {
    // Villages are on a lattice, so that no two inns stand side by side.
    if (cell.column + 3 * cell.row) % 8 == 2 { return :village }
    match rng.below(12) {
      0 => :hollow
      1..=3 => :woodland
      4..=5 => :pasture
      6..=8 => :upland
      else => :rock
    }
  })
}

pub fn sight(land: Board, cell: Cell) -> Sight? {
  if land.at(cell) != :meadow { return none }

  // The field ahead of a loose end stays clear, so that it doesn't look blocked.
  if land.is_gap(cell) { return none }
  is_roadside = Side.all.any(side => cell.neighbor(side) is some(next) and land.at(next) != :meadow)
  grown(soils[cell.index()], is_roadside, bustle(land, cell))
}

table grown(soil: Soil, is_roadside: Bool, bustle: Int) -> Sight? {
  :village  | true | _     => :inn
  :village  | _    | _     => :flowers
  :hollow   | _    | 0     => :flowers
  :hollow   | _    | _     => :lake
  :woodland | _    | 0..=1 => :pine
  :woodland | _    | _     => :forest
  :pasture  | _    | 0..=2 => none
  :pasture  | _    | _     => :sheep
  :upland   | _    | 0..=1 => none
  :upland   | _    | _     => :hill
  :rock     | _    | 0..=1 => none
  :rock     | _    | 2..=5 => :hill
  :rock     | _    | _     => :mountain
}

// How many strands of road are within two fields of this one.
fn bustle(land: Board, cell: Cell) -> Int {
  near = cells.filter(
    other => (other.column - cell.column).abs() <= 2 and (other.row - cell.row).abs() <= 2
  )
  near.sum(other => land.at(other).strands().size)
}
