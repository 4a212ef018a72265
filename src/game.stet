// A game between a builder and a gremlin.
import error
import json { Json }
import ./architect
import ./hall { Hall, HallNumber }
import ./night
import ./placement { Placement }
import ./report { Report }
import ./sabotage { Failure }

// What the gremlin may spend on each night.
pub const budgets: List<Int> = [2, 3, 4]

// The builder wins if the downtime of all the nights comes to no more than this many minutes.
pub const downtime_allowance = 1200

pub type NightNumber = Int where 1 <= it <= budgets.size

pub type Side = builder | gremlin
pub Side is Json

pub data Player { id: Text, name: Text }

// An open seat holds the code that invites someone to take it.
pub type Seat = open(Text) | taken(Player) | left

pub fn Seat.is_held_by(self, member: Str) -> Bool { self is :taken(player) and player.id == member }

pub data PlayedNight { placements: List<Placement>, failures: List<Failure>, report: Report }

pub data Game {
  builder: Seat,
  gremlin: Seat,
  hall_number: HallNumber,
  nights: List<PlayedNight> = [],
  // The builder's move for the coming night, once they've made it.
  placed: List<Placement>? = none,
}

pub fn Game.hall(self) -> Hall { architect.invent(@hall_number) }

// Someone who is practicing holds both seats.
pub fn Game.has_player(self, member: Str) -> Bool {
  @builder.is_held_by(member) or @gremlin.is_held_by(member)
}

// Whether anyone is still seated.
pub fn Game.has_players(self) -> Bool { @builder is :taken(_) or @gremlin is :taken(_) }

// The code for the open seat, if there is one.
pub fn Game.invitation(self) -> Text? {
  if @builder is :open(code) { code } else if @gremlin is :open(code) { code } else { none }
}

pub fn Game.take_open_seat(edit self, player: Player) {
  if @builder is :open(_) {
    @builder = :taken(player)
  } else if @gremlin is :open(_) {
    @gremlin = :taken(player)
  }
}

// Gives up the member's seats.
pub fn Game.leave(edit self, member: Str) {
  if @builder.is_held_by(member) { @builder = :left }
  if @gremlin.is_held_by(member) { @gremlin = :left }
}

pub fn Game.downtime(self) -> Int { @nights.sum(played => played.report.downtime()) }

pub fn Game.played_night(self, number: NightNumber) -> PlayedNight {
  claim fails == (number > @nights.size)
  claim if succeeds { result == @nights[number - 1] }

  @nights.get(number - 1)
    else fail error.conflict("Night {number} hasn't been played.", code: "not_played")
}

// Whoever leaves before the last night has been played loses.
pub fn Game.winner(self) -> Side? {
  if @nights.size >= budgets.size {
    if @downtime() <= downtime_allowance { :builder } else { :gremlin }
  } else if @builder is :left {
    :gremlin
  } else if @gremlin is :left {
    :builder
  } else {
    none
  }
}

// Who has to move, or none once the game is over.
pub fn Game.turn(self) -> Side? {
  if @winner() is not none { none } else if @placed is none { :builder } else { :gremlin }
}

// A move names its night, so that one that's sent twice can't be played again on the next.
fn Game.check_turn(self, member: Str, side: Side, number: NightNumber) {
  seat = if side is :builder { @builder } else { @gremlin }
  if not seat.is_held_by(member) {
    fail error.forbidden("Only the {side} can do that.", code: "wrong_side")
  }

  turn = @turn() else fail error.conflict("The game is over.", code: "game_over")
  if turn != side or number != @nights.size + 1 {
    fail error.conflict("It's the {turn}'s turn, on night {@nights.size + 1}.", code: "out_of_turn")
  }
}

pub fn Game.place(edit self, member: Str, number: NightNumber, placements: [Placement]) {
  claim if succeeds {
    @placed is some(saved) and saved == placements and number == @nights.size + 1
  }

  @check_turn(member, :builder, number)
  _ = placement.deploy(@hall(), placements)
  @placed = copy placements
}

// Makes the gremlin's move, and plays the night.
pub fn Game.sabotage(edit self, member: Str, number: NightNumber, failures: [Failure]) {
  // The night that was named is added, and its report comes from its own moves, in this game's
  // hall.
  claim if succeeds {
    @nights.size == number
      and @nights.last() is some(played)
      and played.failures == failures
      and played.report == night.play(
        @hall(),
        placement.deploy(@hall(), played.placements),
        sabotage.buy(@hall(), failures, budgets[number - 1]),
      )
  }

  @check_turn(member, :gremlin, number)
  hall = @hall()
  strikes = sabotage.buy(hall, failures, budgets[number - 1])
  placements = @placed else panic("the gremlin moves after the builder")
  deployments = placement.deploy(hall, placements) catch _ {
    panic("it was legal when it was made")
  }

  @nights.push(PlayedNight { placements, failures, report: night.play(hall, deployments, strikes) })
  @placed = none
}
