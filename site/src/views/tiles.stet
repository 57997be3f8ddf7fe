// The parts of a tile, each drawn around the tile's middle.
import ../rules/geometry { edge }
import ../rules/tile { Side, Strand, Tile }

// A road is gravel until it closes.
pub view Lane(strand: Strand, is_paved: Bool) {
  line = center_line(strand)

  <g class="lane" class.paved={is_paved}>
    <path class="verge" d={line}/>
    // The surface laps over the tile's edges, so that no seam shows between tiles.
    <path class="surface" d={center_line(strand, overlap: 0.03)}/>
    <path class="markings" d={line} pathLength="100"/>
  </g>
}

pub fn center_line(strand: Strand, overlap: F64 = 0.0) -> Text {
  (from, to) = (edge(strand.from), edge(strand.to))
  (start, end) = (from * (1.0 + overlap), to * (1.0 + overlap))
  if strand.is_straight() { return "M{start.x} {start.y}L{end.x} {end.y}" }
  sweep = if from.cross(to) < 0.0 { 1 } else { 0 }
  "M{start.x} {start.y}L{from.x} {from.y}A50 50 0 0 {sweep} {to.x} {to.y}L{end.x} {end.y}"
}

// What covers the lower road at a crossing. `is_paved` is about the upper one.
pub view Overpass(tile: Tile, is_paved: Bool) {
  <g
    class={tile.piece.name}
    transform={if tile.level(:north) == :over { "rotate(90)" } else { none }}
  >
    for flip in [1, -1] {
      <g transform="scale(1 {flip})">
        if tile.piece == :tunnel { <Portal/> } else { <Parapet/> }
      </g>
    }
    <g class="deck" class.paved={is_paved}>
      <path class="surface" d="M-25 0H25"/>
      <path class="markings" d="M-25 0H25"/>
    </g>
  </g>
}

view Parapet() {
  <rect class="shade" x="-21" y="16" width="42" height="19"/>
  <path class="girder" d="M-38 16H38L30 27H-30Z"/>
  <path class="truss" d="M-30 18l7.5 7 7.5-7 7.5 7 7.5-7 7.5 7 7.5-7 7.5 7 7.5-7"/>
}

view Portal() {
  <path class="mound" d="M-49 16C-47 36-34 45-20 45H20C34 45 47 36 49 16Z"/>
  <path class="mound-top" d="M-42 16C-36 31 36 31 42 16Z"/>
  <path class="mouth" d="M-19 46C-19 24 19 24 19 46"/>
}

pub view Barrier(side: Side) {
  <g class="barrier" transform="rotate({Int(side) * 90})">
    <rect x="-25" y="-51" width="50" height="10" rx="3"/>
    <path d="M-20-46H20"/>
  </g>
}
