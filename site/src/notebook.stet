// Shows what the page has in mind: the stop that it checked, and the journey that it's counting on.
import ./activity
import ./journey { Journey, Leg }
import ./layout { car_center }
import ./opponent { Skill }
import ./race { Race }
import ./stage
import ./words

type Plan = pending | no_way | found(Journey)

var plan = Plan.pending
var is_open = true

task make_plan {
  run while @is_open and activity.current is :race(race)

  @plan = :pending
  if race.setup.skill is none or activity.is_pages_turn or race.history.moves.is_empty() { return }

  // Planning can take a moment, which would show as a stutter in a moving car.
  while stage.is_moving { await sleep(50ms) }
  @plan = if race.plan() is some(trip) { :found(trip) } else { :no_way }
}

pub view Notebook(race: Race, skill: Skill) {
  <section class="notebook">
    <header>
      <h2>"The {skill.name}'s plan"</h2>
      <input
        type="checkbox"
        role="switch"
        aria-label="Show the page's plan"
        checked={edit @is_open}
      />
    </header>
    if @is_open {
      <Check race={race}/>
      match @plan {
        :pending => if race.history.moves.is_empty() {
          <p>"Its guests' routes will show here, with any of your moves that they borrow."</p>
        }
        :no_way => <p>"It sees no quick way to the roof just now."</p>
        :found(trip) => <Itinerary race={race} trip={trip}/>
      }
    }
  </section>
}

view Check(race: Race) {
  turn = race.history.last_turn() else return

  if race.is_person(turn.before.turn) { return }

  stop = opponent.linked_stop(turn.before, turn.move) else return

  <p class="check">
    "It checked that your car {words.letter(stop.car)} would stop at {words.place(stop.floor)}."
  </p>
}

view Itinerary(race: Race, trip: Journey) {
  if race.game().car_with(trip.guest) is some(car) {
    <p class="traveler">"It plans for its guest in {words.letter(car)} to:"</p>
  } else {
    <p class="traveler">"It plans for a guest from the lobby to:"</p>
  }
  <ol>
    for index, leg in trip.legs key index {
      <li class.borrowed={trip.borrows(leg)}>{describe(trip, leg)}</li>
    }
  </ol>
}

fn describe(trip: Journey, leg: Leg) -> Text {
  match leg {
    :ride(car, from, to, _) => {
      ride = "Ride {words.letter(car)} {if to > from { "up" } else { "down" }} to {words.place(to)}"
      if trip.borrows(leg) { "{ride}, borrowing your move" } else { ride }
    }
    :cross(_, to, floor) => "Cross to {words.letter(to)} on {words.place(floor)}"
    :rehang(car, cable) => "Wait while {words.letter(car)} takes the {cable.title} cable"
  }
}

// The journey as a line through the hotel. It runs beside the cables, so as not to hide them.
pub view Route() {
  :found(trip) = @plan else return

  if not @is_open or activity.current is :lesson(_) { return }
  <g class="route" transform="translate(23 0)">
    for index, leg in trip.legs key index {
      (from, to) = match leg {
        :ride(car, start, end, _) => (car_center(car, start), car_center(car, end))
        :cross(left, entered, floor) => (car_center(left, floor), car_center(entered, floor))
        :rehang(_, _) => continue
      }
      <path
        class={if trip.borrows(leg) { "gold" } else { "jade" }}
        d="M {from.x} {from.y} L {to.x} {to.y}"
      />
      <circle class="jade" cx={to.x} cy={to.y} r="5"/>
    }
  </g>
}
