fn collected(numbers: [Int]) -> Collection {
  var collection = Collection()
  for i, determinant in numbers {
    _ = collection.award(Badge { determinant, sketch: "map {i}" })
  }

  collection
}

test "a number that's found again keeps its first badge" {
  expect collected([3, 1, 3]).badges.map(badge => badge.sketch) == ["map 0", "map 1"]
}

test "the wanted numbers skip those that are held" {
  expect collected([]).wanted(2) == [1, 3]
  expect collected([7, 1, 99]).wanted(3) == [3, 5, 9]
}

test "a saved collection that has a number twice is refused" {
  badge = `{"determinant":3,"sketch":""}`
  expect json.try_decode<Collection>("\{\"badges\":[{badge}]}") is not none
  expect json.try_decode<Collection>("\{\"badges\":[{badge},{badge}]}") is none
}
