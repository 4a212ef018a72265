// Why a move is against the rules.

pub type Reason =
  | unknown_name
  | listed_twice
  | service_left_out
  | too_few_copies
  | rack_full
  | over_slot_allowance
  | breaker_overloaded
  | room_too_hot
  | unbreakable
  | over_budget

// The message is for the player, and may quote what they sent.
pub data Refusal { reason: Reason, message: Text }
