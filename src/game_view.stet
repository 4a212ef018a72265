// A game as its players see it: who is playing, whose turn it is and how it stands.
import json { Json }
import ./game { Game, Seat, Side, budgets, downtime_allowance }
import ./placement { slot_allowance }

pub data GameView {
  id: Text,
  hall: Int,
  builder: Text?,
  gremlin: Text?,
  invitation: Text?,
  turn: Side?,
  winner: Side?,
  nights_played: Int,
  budgets: List<Int>,
  slot_allowance: Int,
  downtime: Int,
  downtime_allowance: Int,
}

pub GameView is Json { writes_null = true }

pub fn of(id: Str, game: Game) -> GameView {
  GameView {
    id,
    hall: game.hall_number,
    builder: player_name(game.builder),
    gremlin: player_name(game.gremlin),
    invitation: game.invitation(),
    turn: game.turn(),
    winner: game.winner(),
    nights_played: game.nights.size,
    budgets,
    slot_allowance,
    downtime: game.downtime(),
    downtime_allowance,
  }
}

fn player_name(seat: Seat) -> Text? {
  if seat is :taken(player) { player.name } else { none }
}
