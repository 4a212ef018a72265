// The routes for starting, finding, joining and leaving games.
import clock { random_id }
import codec
import error
import json { Json }
import server/http { Created, Request, Response, SignedIn }
import server/saved_state { Tx }
import server/verbs { Verbs }
import ./hall { HallNumber, hall_count }
import ./hall_view { HallView }
import ./game { Game, Player, Seat }
import ./state { database }
import ./game_view { GameView }

pub fn add_routes(edit router: http.Router<Text>) {
  router.write("POST /games", create)
  router.read("GET /games", list)
  router.read("GET /games/:id", show)
  router.read("GET /games/:id/hall", show_hall)
  router.write("DELETE /games/:id", leave)
  router.write("POST /invitations/accept", accept)
}

type SideChoice = builder | gremlin | both
data NewGame is Json { side: SideChoice, hall: HallNumber? }

fn create(caller: SignedIn<Text>, request: Request, new: NewGame) -> Response {
  database.write(request, caller, (state, tx) => {
    mine = Seat.taken(player_for(tx))
    open = Seat.open(codec.hex(Random.bytes(16)))
    game = Game {
      builder: if new.side is :gremlin { open } else { mine },
      gremlin: if new.side is :builder { open } else { mine },
      hall_number: new.hall else (1 + random_id(hall_count)),
    }

    tx.mark_response_secret()
    Created(game_view.of(state.add_game(edit tx, game), game)).respond()
  })
}

type PageSize = Int where 1 <= it <= 200
data Wanted is http.Query { from: Text = "", limit: PageSize = 50 }

data GameList { games: List<GameView>, next: Text? }
GameList is Json { writes_null = true }

fn list(caller: SignedIn<Text>, request: Request, wanted: Wanted) -> GameList {
  database.read(request, state => {
    page =
      state.games_of(caller.id, wanted.from, wanted.limit, (id, game) => game_view.of(id, game))
    GameList { games: page.items, next: page.next }
  })
}

fn show(caller: SignedIn<Text>, request: Request, id: Str) -> GameView {
  database.read(request, state => game_view.of(id, state.game_for(caller.id, id)))
}

fn show_hall(caller: SignedIn<Text>, request: Request, id: Str) -> HallView {
  database.read(request, state => hall_view.of(state.game_for(caller.id, id).hall()))
}

fn leave(caller: SignedIn<Text>, request: Request, id: Str) -> Response {
  database.write(request, caller, (state, tx) => {
    state.leave_game(tx.user_id, id)
    http.empty(204)
  })
}

// The code is in the body, so that it stays out of logs.
data Acceptance is Json { invitation: Text }

fn accept(caller: SignedIn<Text>, request: Request, acceptance: Acceptance) -> Response {
  database.write(request, caller, (state, tx) => {
    id = state.accept_invitation(player_for(tx), acceptance.invitation)
    http.json_of(200, game_view.of(id, state.game_for(tx.user_id, id)))
  })
}

fn player_for(tx: Tx) -> Player {
  Player { id: tx.user_id, name: error.found(tx.members.get(tx.user_id)).name }
}
