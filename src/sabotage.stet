// The gremlin's move: which parts break, and when.
import json { Json }
import ./hall { Hall, PartId, PartKind }
import ./refusal { Refusal }
import ./timeline { Minute }

// One failure, as the gremlin wrote it.
pub data Failure { part: Text, minute: Minute = 0 }
pub Failure is Json

// The same, with its part looked up.
pub data Strike { part: PartId, minute: Minute }

// None is a part that the gremlin can't break.
pub table price(kind: PartKind) -> Int? {
  :feed    => 4
  :breaker => 2
  :chiller => 1
  :switch  => none
}

spec fn price_in(hall: Hall, strike: Strike) -> Int {
  if hall.parts.get(Int(strike.part)) is some(part) { price(part.kind) else 0 } else { 0 }
}

// Returns a strike for each failure, or fails with a Refusal.
pub fn buy(hall: Hall, failures: [Failure], budget: Int) -> List<Strike> {
  claim if succeeds { result.sum(strike => price_in(hall, strike)) <= budget }
  claim if succeeds {
    result.size == failures.size and every i, strike in result {
      hall.parts[strike.part].name == failures[i].part
        and hall.parts[strike.part].kind is :feed | :breaker | :chiller
        and strike.minute == failures[i].minute
    }
  }

  var strikes = List<Strike>(), spent = 0
  for failure in failures {
    name = failure.part
    part = hall.find_part(name)
      else fail Refusal { reason: :unknown_name, message: "There is no part {name}." }
    if strikes.any(strike => strike.part == part) {
      fail Refusal { reason: :listed_twice, message: "{name} can only break once." }
    }

    spent += price(hall.parts[part].kind)
      else fail Refusal { reason: :unbreakable, message: "{name} isn't a power or cooling part." }
    strikes.push(Strike { part, minute: failure.minute })
  }

  if spent > budget {
    fail Refusal { reason: :over_budget, message: "That costs {spent}, and you have {budget}." }
  }

  strikes
}
