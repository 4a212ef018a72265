// A game between a builder and a gremlin.
import json { Json }
import ./architect
import ./hall { Hall, HallNumber }

pub type Side = builder | gremlin
pub Side is Json

pub data Player { id: Text, name: Text }

// An open seat holds the code that invites someone to take it.
pub type Seat = open(Text) | taken(Player) | left

pub fn Seat.is_held_by(self, member: Str) -> Bool { self is :taken(player) and player.id == member }

pub data Game { builder: Seat, gremlin: Seat, hall_number: HallNumber }

pub fn Game.hall(self) -> Hall { architect.invent(@hall_number) }

// Someone who is practicing holds both seats.
pub fn Game.has_player(self, member: Str) -> Bool {
  @builder.is_held_by(member) or @gremlin.is_held_by(member)
}

// Whether anyone is still seated.
pub fn Game.has_players(self) -> Bool { @builder is :taken(_) or @gremlin is :taken(_) }

// The code for the open seat, if there is one.
pub fn Game.invitation(self) -> Text? {
  if @builder is :open(code) { code } else if @gremlin is :open(code) { code } else { none }
}

pub fn Game.take_open_seat(edit self, player: Player) {
  if @builder is :open(_) {
    @builder = :taken(player)
  } else if @gremlin is :open(_) {
    @gremlin = :taken(player)
  }
}

// Gives up the member's seats.
pub fn Game.leave(edit self, member: Str) {
  if @builder.is_held_by(member) { @builder = :left }
  if @gremlin.is_held_by(member) { @gremlin = :left }
}
