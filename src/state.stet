// The stored games, who may reach them, and the rules that every change to them has to pass.
import error
import server/saved_state { Tx }
import server/store
import ./game { Game }

const max_games_per_member = 200

data GameIndexes { player: store.Index<Text> }

GameIndexes is store.Indexes<Text, Game> {
  fn add_keys(edit self, _id: Text, game: Game) {
    if game.builder is :taken(builder) { @player.add(builder.id) }
    if game.gremlin is :taken(gremlin) and not game.builder.is_held_by(gremlin.id) {
      @player.add(gremlin.id)
    }
  }
}

// The table is private, so that a route can only get a game by saying who is asking.
pub type State { games: store.Table<Text, Game, store.InMemory, GameIndexes> = store.Table() }
pub State is store.Tables

pub const database = saved_state.Database<State>.new()

// Saves a new game, and returns its id.
pub fn State.add_game(edit self, edit tx: Tx, take game: Game) -> Text {
  id = tx.new_id()
  @games.insert(id, game)
  id
}

// Someone else's game gets 404, as if it didn't exist.
pub fn State.game_for(self, member: Str, id: Str) -> Game {
  claim if succeeds { result.has_player(member) }

  game = error.found(@games.get(id))
  if not game.has_player(member) { fail error.not_found() }
  game
}

// The game stays for the other player, if there is one.
pub fn State.leave_game(edit self, member: Str, id: Str) {
  var game = @game_for(member, id)
  game.leave(member)
  if game.has_players() { @games.put(id, game) } else { @games.remove(id) }
}

// The library calls this as the member whose account was deleted.
pub fn State.remove_member(edit self, edit tx: Tx, _member_id: Str) {
  State { games: _ } = self  // A new table won't compile until it's listed here.
  for id in @games.all_with_key(it => it.player, tx.user_id).keys() { @leave_game(tx.user_id, id) }
}

pub State is saved_state.Stored {
  keeps_members = true

  fn rules(before: State, after: State, edit tx: Tx) {
    State { games } = after  // A new table won't compile until it's listed here.

    by_player = games.all_old_rows(before.games, game => game.has_player(tx.user_id))
    tx.guard_rule("only its players can change a game", by_player)

    count = games.count_by(it => it.player, tx.user_id)
    tx.guard_rule(
      "a member has a limited number of games",
      count <= max_games_per_member or count <= before.games.count_by(it => it.player, tx.user_id),
      message: "You have too many games. Leave one first.",
    )
  }
}
