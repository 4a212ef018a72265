import ./fixtures { breaking, small_hall }

test "the gremlin may spend up to the budget, and no more" {
  hall = small_hall()
  expect buy(hall, [], 0).is_empty()
  for (parts, cost) in [("feed", 4), ("b1", 2), ("c1", 1), ("b1 b2 c2", 5)] {
    expect buy(hall, breaking(parts), cost).size == parts.words().count()
    expect buy(hall, breaking(parts), cost - 1) fails Refusal { reason: :over_budget, .. }
  }
}

test "a strike keeps its part and its minute" {
  expect buy(small_hall(), breaking("b2", at: 90), 2) == [Strike { part: PartId(2), minute: 90 }]
}

test "only power and cooling parts break, and each only once" {
  hall = small_hall()
  expect buy(hall, breaking("s1"), 9) fails Refusal { reason: :unbreakable, .. }
  expect buy(hall, breaking("left"), 9) fails Refusal { reason: :unknown_name, .. }
  expect buy(hall, breaking("c1 c1"), 9) fails Refusal { reason: :listed_twice, .. }
}
