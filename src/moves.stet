// The routes for making moves, and for reading what came of them.
import error
import json { Json }
import server/http { Created, Request, Response, SignedIn }
import server/verbs { Verbs }
import ./game { Game, NightNumber }
import ./night_view { NightView }
import ./placement { Placement }
import ./refusal { Refusal }
import ./sabotage { Failure }
import ./state { database }

pub fn add_routes(edit router: http.Router<Text>) {
  router.write("POST /games/:id/nights/:night/placement", place)
  router.write("POST /games/:id/nights/:night/failures", break_parts)
  router.read("GET /games/:id/nights/:night", show)
}

data BuilderMove is Json { services: List<Placement> }

fn place(
  caller: SignedIn<Text>,
  request: Request,
  id: Str,
  night: NightNumber,
  move: BuilderMove,
) -> Response {
  database.write(request, caller, (state, tx) => {
    game = state.change_game(
      tx.user_id,
      id,
      it => it.place(tx.user_id, night, move.services),
    ) catch Refusal(refusal) {
      return refuse(refusal)
    }

    show_move(game, night)
  })
}

data GremlinMove is Json { failures: List<Failure> }

// A night takes a few milliseconds to play, so it's played and saved in the same change as the
// move.
fn break_parts(
  caller: SignedIn<Text>,
  request: Request,
  id: Str,
  night: NightNumber,
  move: GremlinMove,
) -> Response {
  database.write(request, caller, (state, tx) => {
    game = state.change_game(
      tx.user_id,
      id,
      it => it.sabotage(tx.user_id, night, move.failures),
    ) catch Refusal(refusal) {
      return refuse(refusal)
    }

    show_move(game, night)
  })
}

fn show(caller: SignedIn<Text>, request: Request, id: Str, night: NightNumber) -> NightView {
  database.read(request, state => error.found(night_view.of(state.game_for(caller.id, id), night)))
}

fn show_move(game: Game, night: NightNumber) -> Response {
  Created(night_view.of(game, night) else panic("a move was just made on that night")).respond()
}

// This has the same form as the library's errors, whose messages can't quote the player.
fn refuse(refusal: Refusal) -> Response {
  body = json.object().put("error", refusal.reason.name).put("message", refusal.message)
  http.json(422, body.finish())
}
