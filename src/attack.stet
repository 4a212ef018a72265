// The gremlin's moves that a debrief tries: sets of parts that all break as the night begins.
import ./hall { Hall, PartId }
import ./sabotage { Failure }

// The parts are in the hall's order.
pub data Attack { parts: List<PartId> = [], cost: Int = 0 }

// Every attack that the budget can buy: cheapest first, then by fewest parts, and then by the
// hall's order. So an attack comes after each of its subsets.
pub fn all(hall: Hall, budget: Int) -> List<Attack> {
  var attacks: List<Attack> = [Attack {}]
  for id: PartId, part in hall.parts {
    price = sabotage.price(part.kind) else continue
    attacks += attacks
      .filter(it => it.cost + price <= budget)
      .map(it => Attack { parts: it.parts + [id], cost: it.cost + price })
  }

  attacks.sorted_by(it => (it.cost, it.parts.size, it.parts.map(id => Int(id))))
}

// The move that a gremlin would send.
pub fn Attack.failures(self, hall: Hall) -> List<Failure> {
  @parts.map(id => Failure { part: hall.parts[id].name, minute: 0 })
}
