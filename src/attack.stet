// The gremlin's moves that a debrief tries: sets of parts that all break as the night begins.
import ./hall { Hall, PartId }
import ./sabotage { Failure }

// The parts are in the hall's order.
pub data Attack { parts: List<PartId> = [], cost: Int = 0 }

// These are different parts that the gremlin can break, in the hall's order, and all among its
// first `count`.
spec fn is_a_set(hall: Hall, parts: [PartId], count: Int) -> Bool {
  (every id in parts { Int(id) < count and sabotage.price_of(hall, id) > 0 })
    and every i, a in parts {
      every j, b in parts {
        if i < j { Int(a) < Int(b) }
      }
    }
}

spec fn cost_of(hall: Hall, parts: [PartId]) -> Int { parts.sum(id => sabotage.price_of(hall, id)) }

pub spec fn is_affordable(hall: Hall, parts: [PartId], budget: Int) -> Bool {
  is_a_set(hall, parts, hall.parts.size) and cost_of(hall, parts) <= budget
}

// Every attack that the budget can buy: cheapest first, then by fewest parts, and then by the
// hall's order. So an attack comes after each of its subsets.
pub fn all(hall: Hall, budget: Int) -> List<Attack> {
  require budget >= 0
  claim every it in result {
    is_affordable(hall, it.parts, budget) and it.cost == cost_of(hall, it.parts)
  }

  claim every parts: List<PartId> {
    if is_affordable(hall, parts, budget) { result.any(it => it.parts == parts) }
  }

  var attacks: List<Attack> = [Attack {}]
  for id: PartId, part in hall.parts {
    invariant every it in attacks {
      is_a_set(hall, it.parts, Int(id)) and it.cost == cost_of(hall, it.parts) and it.cost <= budget
    }

    invariant every parts: List<PartId> {
      if is_a_set(hall, parts, Int(id)) and cost_of(hall, parts) <= budget {
        attacks.any(it => it.parts == parts)
      }
    }

    price = sabotage.price(part.kind) else continue
    attacks += attacks
      .filter(it => it.cost + price <= budget)
      .map(it => Attack { parts: it.parts + [id], cost: it.cost + price })
  }

  attacks.sorted_by(it => (it.cost, it.parts.size, it.parts.map(id => Int(id))))
}

// The move that a gremlin would send.
pub fn Attack.failures(self, hall: Hall) -> List<Failure> {
  claim result.size == @parts.size and every i, it in result {
    it.minute == 0 and hall.parts.get(Int(@parts[i]))?.name == it.part
  }

  @parts.map(id => Failure { part: hall.parts[id].name, minute: 0 })
}
