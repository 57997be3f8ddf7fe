fn collected(numbers: [Int]) -> Collection {
  var collection = Collection()
  for i, determinant in numbers {
    _ = collection.award(Badge { determinant, sketch: "map {i}" })
  }

  collection
}

test "a number that's found again keeps its first badge" {
  expect collected([3, 1, 3]).badges.map(badge => badge.sketch) == ["map 0", "map 1"]
}

test "the wanted numbers skip those that are held" {
  expect collected([]).wanted(2) == [1, 3]
  expect collected([7, 1, 99]).wanted(3) == [3, 5, 9]
}

test "a saved collection that has a number twice is refused" {
  badge = `{"determinant":3,"sketch":""}`
  expect json.try_decode<Collection>("\{\"badges\":[{badge}]}") is not none
  expect json.try_decode<Collection>("\{\"badges\":[{badge},{badge}]}") is none
}

test "a saved collection reads back whole" (numbers: List<Int>) {
  expect Collection.recover(json.encode(collected(numbers))) == collected(numbers)
}

test "of two saved badges for one number, the first is recovered" {
  saved = [(3, "map 0"), (3, "map 1"), (5, "map 2")].map(((determinant, sketch)) => Badge {
    determinant,
    sketch,
  })

  expect Collection.recover("\{\"badges\":{json.encode(saved)}}") == collected([3, 3, 5])
}

test "a badge whose map is damaged keeps its number, and one with no number is dropped" {
  kept = Collection.recover(`[{"determinant":7,"sketch":0},{"determinant":"x","sketch":""}]`)
  expect kept?.badges == [Badge { determinant: 7, sketch: "" }]
}

// A cut in the middle of 153 mustn't leave a badge for 1 or 15.
test "a saved collection that's cut short keeps just the badges that are whole" {
  numbers = [3, 153, 5]
  text = json.encode(collected(numbers))
  for size in 0..text.size {
    left = text.first_bytes(size)
    whole = left.bytes.count(byte => byte == '}')
    expect Collection.recover(left) == if whole == 0 { none } else { collected(numbers[..whole]) }
  }
}

test "wherever a saved collection is damaged, the badges that weren't touched are kept" {
  collection = collected([3, 153, 5])
  text = json.encode(collection)
  smudge = each("", "x", "7", " ", ",", ":", `"`, `\`, `{`, `}`, "[", "]")
  for at in 0..text.size {
    damaged = text[..at] + smudge + text[at + 1..]
    for badge in collection.badges {
      if damaged.contains(json.encode(badge)) {
        expect Collection.recover(damaged) is some(kept) and kept.badges.has(badge)
      }
    }
  }
}
