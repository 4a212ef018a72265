import ./fixtures { breaking, place, small_hall }
import ./hall { Hall, PartId }
import ./night
import ./placement { Needs }
import ./sabotage

// Explains the night's first outage.
fn first_outage(hall: Hall, needs: Needs, racks: Str, parts: Str) -> Explanation {
  deployments = placement.deploy(hall, [place("shop", needs, racks)])
  night.play(hall, deployments, sabotage.buy(hall, breaking(parts), 99)).explanations[0]
}

fn blame(hall: Hall, needs: Needs, racks: Str, parts: Str) -> List<Text> {
  first_outage(hall, needs, racks, parts).dependencies.map(it => "{it.name}: {it.racks.join(" ")}")
}

test "the shared dependency is the nearest one that the lost copies have in common" {
  expect blame(small_hall(), 2, "a d", "feed") == ["feed: a d"]
  expect blame(small_hall(), 2, "a b", "feed") == ["b1: a b"]
  expect blame(small_hall(), 2, "a b", "b1") == ["b1: a b"]
  expect blame(small_hall(), 2, "d e", "aux") == ["right: d e"]
  expect blame(small_hall(), 4, "a b d e", "hub") == ["s2: d e"]
}

test "copies that were lost for different reasons are listed apart, the widest first" {
  expect blame(small_hall(), 2, "a b d", "b3 b1") == ["b1: a b", "b3: d"]
}

test "a failure is behind the copies that its shifted load took down" {
  var hall = small_hall()
  hall.parts[PartId(1)].rating = 2500
  expect blame(hall, 2, "a b d", "b3") == ["b3: a b d"]
}

test "a chain leaves out failures that had nothing to do with the outage" {
  // Event 0 breaks c2, which the copies never miss. Event 1 breaks b1, and 2 and 3 lose them.
  expect first_outage(small_hall(), 2, "a b", "c2 b1").chain == [1, 2, 3]
}
