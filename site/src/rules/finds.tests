import ./board { sketched }
import ./keepsakes { recovered }
import ./road { closed_roads }
import ./tangles { false_trefoil_sketch, ring_sketch, undecided_sketch }

fn numbered(knots: [Knot]) -> List<Find> {
  List.filled_by(knots.size, i => Find { knot: knots[i], sketch: "map {i}" })
}

test "a knot that's found again keeps its first map" {
  var found = Finds().joined(numbered([:reef]))
  expect found.add(numbered([:granny, :reef, :granny])) == numbered([:granny])
  expect found.get(:reef)?.sketch == "map 0" and found.get(:trefoil) is none
}

test "a ring, a road that gives 1 and a large knot are no finds" {
  land = sketched(each(ring_sketch, undecided_sketch, false_trefoil_sketch))
  expect tied_by(closed_roads(land), land) == []
}

test "saved finds read back whole" (knots: List<Knot>) {
  found = Finds().joined(numbered(knots))
  expect recovered<Finds>(json.encode(found)) == found
}

test "a find whose map is damaged still counts, and one with no knot is dropped" {
  kept = recovered<Finds>(`[{"knot":"reef","sketch":0},{"knot":"bowline","sketch":""}]`)
  expect kept?.finds == [Find { knot: :reef, sketch: "" }]
}

test "wherever saved finds are damaged, those that weren't touched are kept" {
  found = Finds().joined(numbered([:reef, :trefoil, :seven_two]))
  text = json.encode(found)
  smudge = each("", "x", ",", `"`, `\`, `{`, `}`, "]")
  for at in 0..text.size {
    damaged = text[..at] + smudge + text[at + 1..]
    for find in found.finds {
      if damaged.contains(json.encode(find)) {
        expect recovered<Finds>(damaged) is some(kept) and kept.finds.has(find)
      }
    }
  }
}
