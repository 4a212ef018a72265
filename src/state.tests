// These tests break each rule in `State.rules` on purpose. The routes never do, so nothing else
// would notice if a rule were weakened or removed.
import ./fixtures { breaking, spread_out }
import ./game { Player, Seat }

fn seat(id: Str) -> Seat { :taken(Player { id, name: id }) }

fn game_between(builder: Str, gremlin: Str) -> Game {
  Game { builder: seat(builder), gremlin: seat(gremlin), hall_number: 1 }
}

// Whether the rules let `member` make this edit to a State whose one game has the id "g".
fn is_allowed(game: Game, member: Str, make_edit: fn(edit State)) -> Bool {
  var before = State {}
  before.games.put("g", game)
  var after = copy before, tx = saved_state.fake_tx(member, Moment.epoch())
  make_edit(edit after)
  saved_state.run_rules(before, after, edit tx)
  tx.broken_rule is none
}

test "only its players can change a game" {
  game = game_between("ann", "bo")
  expect is_allowed(game, "bo", state => state.leave_game("bo", "g"))
  expect not is_allowed(game, "cy", state => state.leave_game("bo", "g"))
  expect not is_allowed(game, "cy", state => state.games.remove("g"))
}

test "a seat can be taken only while it's open, and only for oneself" {
  waiting = Game { ..game_between("ann", "bo"), gremlin: :open("code") }
  expect is_allowed(waiting, "bo", state => state.games.put("g", game_between("ann", "bo")))
  expect not is_allowed(waiting, "ann", state => state.games.put("g", game_between("ann", "bo")))

  full = game_between("ann", "bo")
  expect not is_allowed(full, "cy", state => state.games.put("g", game_between("ann", "cy")))
  expect not is_allowed(full, "ann", state => state.games.put("other", full))
}

test "a player can't unseat their opponent, or delete the game under them" {
  game = game_between("ann", "bo")
  expect not is_allowed(game, "ann", state => state.leave_game("bo", "g"))
  expect not is_allowed(game, "ann", state => state.games.remove("g"))
}

test "a game's hall never changes" {
  game = game_between("ann", "bo")
  moved = Game { ..game, hall_number: 2 }
  expect not is_allowed(game, "ann", state => state.games.put("g", moved))
}

fn after_placing(take game: Game) -> Game {
  game.place("ann", game.nights.size + 1, spread_out())
  game
}

fn after_sabotage(take game: Game) -> Game {
  game.sabotage("bo", game.nights.size + 1, breaking("north-breaker-1"))
  game
}

fn may_replace(member: Str, before: Game, after: Game) -> Bool {
  is_allowed(before, member, state => state.games.put("g", after))
}

test "only the builder places, and only the gremlin plays the night" {
  fresh = game_between("ann", "bo")
  placed = after_placing(fresh)
  played = after_sabotage(placed)
  expect may_replace("ann", fresh, placed) and not may_replace("bo", fresh, placed)
  expect may_replace("bo", placed, played) and not may_replace("ann", placed, played)
  expect not may_replace("bo", fresh, played)
  expect not may_replace("bo", placed, after_placing(played))
}

test "a move is never taken back or rewritten" {
  fresh = game_between("ann", "bo")
  placed = after_placing(fresh)
  played = after_sabotage(placed)
  var rewritten = copy played
  rewritten.nights[0].failures.clear()
  for member in ["ann", "bo"] {
    expect not may_replace(member, placed, fresh) and not may_replace(member, played, placed)
    expect not may_replace(member, placed, Game { ..placed, placed: some([]) })
    expect not may_replace(member, played, rewritten)
    expect not may_replace(member, after_placing(played), after_sabotage(after_placing(rewritten)))
  }
}

test "a saved night may cost its own budget, and no more" {
  var game = game_between("ann", "bo")
  for (affordable, too_dear) in [
    ("north-breaker-1", "north-breaker-1 east-chiller-1"),
    ("north-breaker-1 east-chiller-1", "north-feed"),
    ("north-feed", "north-feed east-chiller-1"),
  ] {
    placed = after_placing(game)
    game = after_sabotage(placed)
    game.nights[placed.nights.size].failures = breaking(too_dear)
    expect not may_replace("bo", placed, game)
    game.nights[placed.nights.size].failures = breaking(affordable)
    expect may_replace("bo", placed, game)
  }

  // A fourth night has no budget at all.
  fourth = Game { ..game, nights: game.nights + [game.nights[0]] }
  expect not may_replace("bo", Game { ..game, placed: spread_out() }, fourth)
}

test "a saved night can't break what has no price" {
  placed = after_placing(game_between("ann", "bo"))
  var game = after_sabotage(placed)
  game.nights[0].failures = breaking(each("north-switch-1", "north-a", "nonesuch"))
  expect not may_replace("bo", placed, game)
}

test "a saved placement has to fit the hall" {
  fresh = game_between("ann", "bo")
  var too_large = spread_out()
  too_large[2].needs = 1
  expect may_replace("ann", fresh, Game { ..fresh, placed: spread_out() })
  expect not may_replace("ann", fresh, Game { ..fresh, placed: too_large })
}

test "a member has at most 200 games" {
  game = game_between("ann", "ann")
  expect is_allowed(game, "ann", state => for i in 1..200 { state.games.put("{i}", game) })
  expect not is_allowed(game, "ann", state => for i in 1..201 { state.games.put("{i}", game) })
}

test "a removed member's games are kept only for their opponents" {
  var state = State {}, tx = saved_state.fake_tx("ann", Moment.epoch())
  state.games.put("practice", game_between("ann", "ann"))
  state.games.put("duel", game_between("ann", "bo"))
  state.remove_member(edit tx, "ann")
  expect state.games.size() == 1 and state.game_for("bo", "duel").builder == :left
}
