// The gremlin's move: which parts break, and when.
import json { Json }
import ./hall { Hall, PartId, PartKind }
import ./refusal { Refusal }
import ./timeline { Minute }

// One failure, as the gremlin wrote it.
pub data Failure { part: Text, minute: Minute = 0 }
pub Failure is Json

// The same, with its part looked up.
pub data Strike { part: PartId, minute: Minute }

// None is a part that the gremlin can't break.
pub table price(kind: PartKind) -> Int? {
  :feed    => 4
  :breaker => 2
  :chiller => 1
  :switch  => none
}

pub spec fn price_of(hall: Hall, id: PartId) -> Int {
  if hall.parts.get(Int(id)) is some(part) { price(part.kind) else 0 } else { 0 }
}

type Price = Int where 0 <= it <= 4

// The prices are written out again here, so that a slip in `price` can't also excuse itself.
fn listed_price(hall: Hall, name: Str) -> Price {
  match hall.parts.first_where(part => part.name == name)?.kind {
    some(:feed) => 4
    some(:breaker) => 2
    some(:chiller) => 1
    some(:switch) | none => 0
  }
}

// Audits a move as it's saved, by its names. What has no price can't be broken at all.
pub fn is_within(hall: Hall, failures: [Failure], budget: Int) -> Bool {
  failures.all(failure => listed_price(hall, failure.part) > 0)
    and failures.sum(failure => Int(listed_price(hall, failure.part))) <= budget
}

// Returns a strike for each failure, or fails with a Refusal.
pub fn buy(hall: Hall, failures: [Failure], budget: Int) -> List<Strike> {
  claim if succeeds { result.sum(strike => price_of(hall, strike.part)) <= budget }
  claim if succeeds { is_within(hall, failures, budget) }
  claim if succeeds {
    result.size == failures.size and every i, strike in result {
      hall.parts[strike.part].name == failures[i].part
        and hall.parts[strike.part].kind is :feed | :breaker | :chiller
        and strike.minute == failures[i].minute
    }
  }

  var strikes = List<Strike>(), spent = 0
  for done, failure in failures {
    invariant spent == failures[..done].sum(it => Int(listed_price(hall, it.part)))

    name = failure.part
    part = hall.find_part(name)
      else fail Refusal { reason: :unknown_name, message: "There is no part {name}." }
    if strikes.any(strike => strike.part == part) {
      fail Refusal { reason: :listed_twice, message: "{name} can only break once." }
    }

    spent += price(hall.parts[part].kind)
      else fail Refusal { reason: :unbreakable, message: "{name} isn't a power or cooling part." }
    strikes.push(Strike { part, minute: failure.minute })
  }

  if spent > budget {
    fail Refusal { reason: :over_budget, message: "That costs {spent}, and you have {budget}." }
  }

  strikes
}
