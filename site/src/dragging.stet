// Driving a pair by pulling either of its cars. The counterweight follows as you pull.
import browser
import ./activity
import ./building { Car, owner }
import ./game { Move }
import ./layout
import ./pose
import ./previews
import ./rigging { Cable, Notches }
import ./session
import ./stage

// `start_y` is in the window's pixels.
data Grip { car: Car, pointer: Int, start_y: F64, notches: F64 = 0.0 }

var grip: Grip? = none

pub live is_dragging = @grip is not none

// A grip belongs to one position, so it slips if that changes, as it does with Undo.
task slip {
  restart on activity.choices

  @grip = none
}

// A release isn't always reported. The picture then loses the pointer too, so the whole page
// watches.
task notice_lost_release {
  run while @is_dragging

  document.on_pointermove(
    event => if event.buttons == 0 and event.pointer_id == @grip?.pointer { cancel() },
    capture: true,
  )

  await until not @is_dragging
}

pub fn can_drag(car: Car) -> Bool {
  not drives_of(activity.game.rigging.cable_of(car)).is_empty()
}

fn drives_of(cable: Cable) -> List<Int> {
  activity.choices.filter_map(move => {
    if move is :drive(driven, notches) and driven == cable { notches } else { none }
  })
}

pub fn grab(car: Car, event: PointerEvent) {
  if event.button == 0 and @grip is none and can_drag(car) {
    @grip = Grip { car, pointer: event.id, start_y: event.client_y }
    previews.forget_tap()
  }
}

// The event has to be the picture's own, since its width gives the scale.
pub fn pull(event: PointerEvent) {
  held = copy @grip else return
  if event.id != held.pointer { return }

  cable = activity.game.rigging.cable_of(held.car)
  floors = (held.start_y - event.client_y) * layout.width / event.width / layout.floor_height
  wanted = floors / F64(cable.climb_per_notch(owner(held.car)))
  reach = drives_of(cable) + [0]
  pulled = Grip { ..held, notches: wanted.clamp(F64(reach.min() else 0), F64(reach.max() else 0)) }
  @grip = pulled
  stage.jump_to(pose.wound(activity.game, cable, pulled.notches))
  previews.aim(nearest_drive(pulled))
}

fn nearest_drive(held: Grip) -> Move? {
  notches = try Notches.of(try held.notches.round().to_int())
  :drive(activity.game.rigging.cable_of(held.car), notches)
}

pub fn release(event: PointerEvent) {
  held = copy @grip else return
  if event.id != held.pointer { return }

  move = nearest_drive(held) else return cancel()
  @grip = none
  session.play(move)
}

// Lets the cars slide back to where they were.
pub fn cancel() {
  if @grip is none { return }
  @grip = none
  session.settle()
}
