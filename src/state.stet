// The stored games, who may reach them, and the rules that every change to them has to pass.
import error
import server/saved_state { Tx }
import server/store
import ./game { Game, Player, Seat, budgets }
import ./placement
import ./sabotage

const max_games_per_member = 200

data GameIndexes { player: store.Index<Text>, invitation: store.Index<Text> }

GameIndexes is store.Indexes<Text, Game> {
  fn add_keys(edit self, _id: Text, game: Game) {
    if game.builder is :taken(builder) { @player.add(builder.id) }
    if game.gremlin is :taken(gremlin) and not game.builder.is_held_by(gremlin.id) {
      @player.add(gremlin.id)
    }

    if game.invitation() is some(code) { @invitation.add_unique(code) }
  }
}

// The table is private, so that a route can only get a game by saying who is asking.
pub type State { games: store.Table<Text, Game, store.InMemory, GameIndexes> = store.Table() }
pub State is store.Tables

pub const database = saved_state.Database<State>.new()

// Saves a new game, and returns its id.
pub fn State.add_game(edit self, edit tx: Tx, take game: Game) -> Text {
  id = tx.new_id()
  @games.insert(id, game)
  id
}

// Someone else's game gets 404, as if it didn't exist.
pub fn State.game_for(self, member: Str, id: Str) -> Game {
  claim if succeeds { result.has_player(member) }

  game = error.found(@games.get(id))
  if not game.has_player(member) { fail error.not_found() }
  game
}

type Answer = found(Game) | refused(error.Error)

fn State.answer(self, member: Str, id: Str) -> Answer {
  :found(@game_for(member, id) catch failure { return :refused(failure) })
}

// Only for its proof: making or changing a game that the member isn't in makes no difference to
// what they get for any id, or to how they're refused.
pub fn hides_other_games(
  edit state: State,
  member: Str,
  asked: Str,
  id: Str,
  game: Game,
) -> ProofOnly<Bool> fails nothing {
  claim result

  if game.has_player(member) or state.games.get(id)?.has_player(member) == true {
    return proof_only(true)
  }

  before = state.answer(member, asked)
  state.games.put(id, game)
  after = state.answer(member, asked)
  proof_only(identical(before, after))
}

// Changes one of the member's games, and returns it as it now is.
pub fn State.change_game<E>(
  edit self,
  member: Str,
  id: Str,
  change: fn(edit Game) fails E,
) -> Game {
  var game = @game_for(member, id)
  change(edit game)
  @games.put(id, game)
  game
}

// One page of the member's games, newest first. `summarize` is given each with its id, since a page
// of whole games would be cut short by its size.
pub fn State.games_of<T: Owned>(
  self,
  member: Str,
  cursor: Str,
  limit: Int,
  summarize: fn(Text, Game) -> T,
) -> store.Page<T> {
  games = @games.all_with_key(it => it.player, member).reversed()
  games.page(cursor, limit, (id, game) => some(summarize(id, game)))
}

// Seats the player in the game that has this invitation, and returns the game's id.
pub fn State.accept_invitation(edit self, player: Player, code: Str) -> Text {
  (id, found) = error.found(@games.find(it => it.invitation, code))
  if found.has_player(player.id) {
    fail error.conflict("This invitation is for your opponent.", code: "own_game")
  }

  var game = found
  game.take_open_seat(player)
  @games.put(id, game)
  id
}

// The game stays for the other player, if there is one.
pub fn State.leave_game(edit self, member: Str, id: Str) {
  var game = @game_for(member, id)
  game.leave(member)
  if game.has_players() { @games.put(id, game) } else { @games.remove(id) }
}

// Leaves every game. The change has to be made as the member whose account is being deleted.
pub fn State.remove_member(edit self, edit tx: Tx, _member_id: Str) {
  State { games: _ } = self  // A new table won't compile until it's listed here.
  for id in @games.all_with_key(it => it.player, tx.user_id).keys() { @leave_game(tx.user_id, id) }
}

pub State is saved_state.Stored {
  keeps_members = true

  fn rules(before: State, after: State, edit tx: Tx) {
    State { games } = after  // A new table won't compile until it's listed here.

    is_allowed = games.all_changes(before.games, (_, was, now) => may_change(tx.user_id, was, now))
    kept_own_moves = tx.keeps_rule("players make only their own moves", is_allowed)
    proved require kept_own_moves

    is_affordable = games.all_changes(before.games, (_, was, now) => keeps_to_budget(was, now))
    kept_budget = tx.keeps_rule("each night keeps to its own budget", is_affordable)
    proved require kept_budget

    is_legal = games.all_changes(before.games, (_, was, now) => places_legally(was, now))
    kept_placement = tx.keeps_rule("each placement is legal in its own hall", is_legal)
    proved require kept_placement

    count = games.count_by(it => it.player, tx.user_id)
    tx.guard_rule(
      "a member has a limited number of games",
      count <= max_games_per_member or count <= before.games.count_by(it => it.player, tx.user_id),
      message: "You have too many games. Leave one first.",
    )
  }
}

// A game is none before it's made, and after it's deleted.
fn may_change(member: Str, before: Game?, after: Game?) -> Bool {
  match (before, after) {
    (none, none) => true
    (none, some(game)) =>
      is_alone_in(member, game) and game.nights.is_empty() and game.placed is none
    (some(game), none) => is_alone_in(member, game)
    (some(was), some(now)) => was.hall_number == now.hall_number
      and may_change_seat(member, was.builder, now.builder)
      and may_change_seat(member, was.gremlin, now.gremlin)
      and may_change_moves(member, was, now)
  }
}

fn is_alone_in(member: Str, game: Game) -> Bool {
  game.has_player(member)
    and (game.builder is not :taken(_) or game.builder.is_held_by(member))
    and (game.gremlin is not :taken(_) or game.gremlin.is_held_by(member))
}

// A member may take an open seat, or leave their own.
fn may_change_seat(member: Str, before: Seat, after: Seat) -> Bool {
  before == after
    or (before is :open(_) and after.is_held_by(member))
    or (before.is_held_by(member) and after is :left)
}

// Moves are only ever added, one at a time, by the player whose move it is.
fn may_change_moves(member: Str, before: Game, after: Game) -> Bool {
  played = before.nights.size
  if after.nights.size == played {
    after.nights == before.nights
      and (after.placed == before.placed
        or (before.placed is none and before.builder.is_held_by(member)))
  } else {
    after.nights.size == played + 1
      and after.nights[..played] == before.nights
      and before.placed == after.nights[played].placements
      and after.placed is none
      and before.gremlin.is_held_by(member)
  }
}

// A change adds one night at most, and edits none, so only a new last night needs a look.
fn keeps_to_budget(before: Game?, after: Game?) -> Bool {
  game = after else return true
  newest = game.nights.last() else return true
  if before?.nights.size == game.nights.size { return true }
  budget = budgets.get(game.nights.size - 1) else return false
  sabotage.is_within(game.hall(), newest.failures, budget)
}

// A night is played with the placement that was saved before it, so this covers the nights too.
fn places_legally(before: Game?, after: Game?) -> Bool {
  game = after else return true
  placements = game.placed else return true
  if before is some(was) and was.placed == game.placed { return true }
  _ = placement.deploy(game.hall(), placements) catch _ { return false }
  true
}
