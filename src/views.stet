// What players are sent. These have their own types, so that a stored field isn't sent by accident.
import json { Json }
import ./game { Game, Seat }

pub data GameView { id: Text, hall: Int, builder: Text?, gremlin: Text?, invitation: Text? }

pub GameView is Json { writes_null = true }

pub fn of_game(id: Str, game: Game) -> GameView {
  GameView {
    id,
    hall: game.hall_number,
    builder: player_name(game.builder),
    gremlin: player_name(game.gremlin),
    invitation: game.invitation(),
  }
}

fn player_name(seat: Seat) -> Text? {
  if seat is :taken(player) { player.name } else { none }
}
