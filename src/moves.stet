// The routes for making moves, and for reading what came of them.
import error
import json { Json }
import server/http { Created, Request, Response, SignedIn }
import server/verbs { Verbs }
import ./debrief
import ./debrief_view { DebriefView }
import ./game { NightNumber, budgets }
import ./night_view { NightView }
import ./placement { Placement }
import ./refusal { Refusal }
import ./sabotage { Failure }
import ./state { database }

pub fn add_routes(edit router: http.Router<Text>) {
  router.write("POST /games/:id/nights/:night/placement", place)
  router.write("POST /games/:id/nights/:night/failures", break_parts)
  router.read("GET /games/:id/nights/:night", show)
  router.read("GET /games/:id/nights/:night/debrief", show_debrief)
}

data BuilderMove is Json { services: List<Placement> }

fn place(
  caller: SignedIn<Text>,
  request: Request,
  id: Str,
  night: NightNumber,
  move: BuilderMove,
) -> Response {
  database.write(request, caller, (state, tx) => {
    game = state.change_game(
      tx.user_id,
      id,
      it => it.place(tx.user_id, night, move.services),
    ) catch Refusal(refusal) {
      return refuse(refusal)
    }

    Created(night_view.of(game, night) else panic("a move was just made on that night")).respond()
  })
}

data GremlinMove is Json { failures: List<Failure> }

// A night takes under a millisecond to play, so it's played and saved in the same change as the
// move.
fn break_parts(
  caller: SignedIn<Text>,
  request: Request,
  id: Str,
  night: NightNumber,
  move: GremlinMove,
) -> Response {
  outcome = database.write(request, caller, (state, tx) => {
    _ = state.change_game(
      tx.user_id,
      id,
      it => it.sabotage(tx.user_id, night, move.failures),
    ) catch Refusal(refusal) {
      return refuse(refusal)
    }

    http.empty(201)
  })

  // A write's own response is kept for a day under its idempotency key, even if the game is
  // deleted. A report is too large for that, and never changes, so it's read back from the game.
  if outcome.status == 201 { Created(show(caller, request, id, night)).respond() } else { outcome }
}

fn show(caller: SignedIn<Text>, request: Request, id: Str, night: NightNumber) -> NightView {
  database.read(request, state => error.found(night_view.of(state.game_for(caller.id, id), night)))
}

// The night is copied out of the store, so that nothing waits while it's played over.
fn show_debrief(
  caller: SignedIn<Text>,
  request: Request,
  id: Str,
  night: NightNumber,
) -> DebriefView {
  (hall, played) = database.read(request, state => {
    game = state.game_for(caller.id, id)
    (game.hall(), game.played_night(night))
  })

  request.compute(() => debrief_view.of(night, debrief.of(hall, budgets[night - 1], played)))
}

// This has the same form as the library's errors, whose messages can't quote the player.
fn refuse(refusal: Refusal) -> Response {
  body = json.object().put("error", refusal.reason.name).put("message", refusal.message)
  http.json(422, body.finish())
}
