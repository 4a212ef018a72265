// The routes for starting, finding, joining and leaving games.
import codec
import error
import json { Json }
import server/http { Created, Request, Response, SignedIn }
import server/saved_state { Tx }
import server/verbs { Verbs }
import ./game { Game, Player, Seat }
import ./state { database }
import ./views

pub fn add_routes(edit router: http.Router<Text>) { router.write("POST /games", create) }

type SideChoice = builder | gremlin | both
data NewGame is Json { side: SideChoice }

fn create(caller: SignedIn<Text>, request: Request, new: NewGame) -> Response {
  database.write(request, caller, (state, tx) => {
    mine = Seat.taken(player_for(tx))
    open = Seat.open(codec.hex(Random.bytes(16)))
    game = Game {
      builder: if new.side is :gremlin { open } else { mine },
      gremlin: if new.side is :builder { open } else { mine },
    }

    tx.mark_response_secret()
    Created(views.of_game(state.add_game(edit tx, game), game)).respond()
  })
}

fn player_for(tx: Tx) -> Player {
  Player { id: tx.user_id, name: error.found(tx.members.get(tx.user_id)).name }
}
