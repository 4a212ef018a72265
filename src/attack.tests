import ./architect
import ./fixtures { small_hall }

fn Attack.story(self, hall: Hall) -> Text {
  "{@cost}: {@failures(hall).map(it => it.part).join(" ")}"
}

test "attacks go cheapest first, then by fewest parts, and then in the hall's order" {
  hall = small_hall()
  expect all(hall, 3).map(it => it.story(hall))[..14] == [
    "0: ", "1: c1", "1: c2", "2: b1", "2: b2", "2: b3", "2: b4", "2: aux", "2: hub", "2: c1 c2",
    "3: b1 c1", "3: b1 c2", "3: b2 c1", "3: b2 c2",
  ]
}

test "each night's budget buys every set of parts that it can, once" {
  hall = architect.invent(1)

  // There are 6 chillers at 1, 9 breakers at 2 and 3 feeds at 4.
  (two, three, four) = (9 + 15, 9 * 6 + 20, 3 + 36 + 9 * 15 + 15)
  for (budget, count) in [(2, 7 + two), (3, 7 + two + three), (4, 7 + two + three + four)] {
    attacks = all(hall, budget)
    expect attacks.size == count and Set.of(attacks.map(it => it.story(hall))).size == count
    for it in attacks {
      expect it.parts.map(id => Int(id)).is_sorted() and it.cost <= budget
      expect sabotage.buy(hall, it.failures(hall), it.cost).all(strike => strike.minute == 0)
    }
  }
}
