// The square pieces that roads are built from.
pub table Side | dx: Int | dy: Int {
  north        | 0       | -1
  east         | 1       | 0
  south        | 0       | 1
  west         | -1      | 0
}

pub table opposite(side: Side) -> Side {
  :north => :south
  :east  => :west
  :south => :north
  :west  => :east
}

// A stretch of road from one side of a tile to another.
pub data Strand { from: Side, to: Side }

pub fn Strand.new(from: Side, to: Side) -> Strand { Strand { from, to } }
pub fn Strand.touches(self, side: Side) -> Bool { @from == side or @to == side }
pub fn Strand.is_straight(self) -> Bool { @to == opposite(@from) }

pub type Piece = meadow | straight | bend | double_bend | bridge | tunnel

// Where two strands cross, the first is the one on top.
pub table Tile  | symbol: Char | piece: Piece | first: Strand?         | second: Strand? {
  meadow        | '.'          | :meadow      | none                   | none
  across        | '─'          | :straight    | Strand(:west, :east)   | none
  down          | '│'          | :straight    | Strand(:north, :south) | none
  north_east    | '╰'          | :bend        | Strand(:north, :east)  | none
  south_east    | '╭'          | :bend        | Strand(:south, :east)  | none
  south_west    | '╮'          | :bend        | Strand(:south, :west)  | none
  north_west    | '╯'          | :bend        | Strand(:north, :west)  | none
  rising_bends  | '▞'          | :double_bend | Strand(:north, :west)  | Strand(:south, :east)
  falling_bends | '▚'          | :double_bend | Strand(:north, :east)  | Strand(:south, :west)
  bridge_across | '═'          | :bridge      | Strand(:west, :east)   | Strand(:north, :south)
  bridge_down   | '║'          | :bridge      | Strand(:north, :south) | Strand(:west, :east)
  tunnel_across | '━'          | :tunnel      | Strand(:west, :east)   | Strand(:north, :south)
  tunnel_down   | '┃'          | :tunnel      | Strand(:north, :south) | Strand(:west, :east)
}

pub fn Tile.strands(self) -> List<Strand> { [@first, @second].filter_map(strand => strand) }
pub fn Tile.is_crossing(self) -> Bool { @piece is :bridge | :tunnel }
pub fn Tile.is_open(self, side: Side) -> Bool { @exit(side) is not none }

// Where a car that comes in by one side goes out, if there's a road on that side.
pub fn Tile.exit(self, entry: Side) -> Side? {
  if @first is some(strand) and strand.touches(entry) { return far_end(strand, entry) }
  if @second is some(strand) and strand.touches(entry) { return far_end(strand, entry) }
  none
}

fn far_end(strand: Strand, near: Side) -> Side {
  if strand.from == near { strand.to } else { strand.from }
}

// Roads never fork or merge: a car that turns round leaves a tile the way it came.
pub proof fn roads_run_both_ways(tile: Tile, entry: Side) {
  claim if tile.exit(entry) is some(exit) { exit != entry and tile.exit(exit) == entry }
}

pub type Level = ground | over | under

pub fn Tile.level(self, entry: Side) -> Level {
  if not @is_crossing() { return :ground }
  if @first is some(top) and top.touches(entry) { :over } else { :under }
}

// The ways that a piece can lie, each a quarter turn from the one before.
pub fn Piece.tiles(self) -> List<Tile> { Tile.all.filter(tile => tile.piece == self) }

// A quarter turn clockwise. At a crossing, that swaps which strand is on top.
pub fn Tile.turned(self) -> Tile {
  ways = @piece.tiles()
  ways.first_where(tile => Int(tile) > Int(self)) else ways[0]
}
