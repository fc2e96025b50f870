// The move that's being shown before it's made, because it's pointed at, tapped once or hinted.
import ./activity
import ./game { Move }

// The move that the pointer or the focus is on.
var pointed: Move? = none

// The move whose mark a finger has tapped once.
pub var tapped: Move? = none

var hinted: Move? = none

pub live aimed: Move? = [@pointed, @tapped, @hinted].filter_map(move => move).first()
pub live shows_hint = @pointed is none and @tapped is none and @hinted is not none

fn if_on_offer(move: Move?) -> Move? { activity.choices.first_where(choice => choice == move) }

pub fn aim(move: Move?) { @pointed = if_on_offer(move) }

pub fn tap(move: Move) {
  @pointed = none
  @tapped = if_on_offer(move)
}

pub fn forget_tap() { @tapped = none }

pub fn hint() {
  if activity.choices.is_empty() { return }
  drop_all()
  @hinted = activity.take_hint()
}

pub fn drop_all_but_hint() {
  @pointed = none
  @tapped = none
}

pub fn drop_all() {
  drop_all_but_hint()
  @hinted = none
}
