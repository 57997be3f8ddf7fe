// The map as it stands, and the road on it that's being looked at.
import ../rules/board { Board, sketched }
import ../rules/road { Road, closed_roads }

pub var land = sketched(".\n....╭─╮\n...╭┃─═─╮\n...││.│.│\n...╰═─╯.│\n....╰─..│")
var chosen: Road? = none

pub live roads = closed_roads(@land)
pub live featured: Road? = @roads.first_where(road => road == @chosen) else @roads.first()

pub fn feature(road: Road) { @chosen = road }

// A road that has just closed or changed becomes the featured one.
pub fn build(next: Board) {
  fresh = closed_roads(next).filter(road => not @roads.has(road))
  @land = next
  if fresh.max_by(road => road.steps.size) is some(road) { feature(road) }
}
