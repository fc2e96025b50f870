// What the page says about the game.
import ./building { Car, Crew, cars, lobby, owner, roof }
import ./game { Game, Move }
import ./race { Race }
import ./rigging { Cable, Rigging }
import ./saving { Loss }

const letters = ["A", "B", "C", "D", "E", "F"]

pub fn letter(car: Car) -> Text { letters[car] }

// A floor as an elevator's button would show it.
pub fn floor_mark(floor: Int) -> Text {
  if floor == lobby { "L" } else if floor == roof { "R" } else { "{floor}" }
}

// How far Gold's car moves against how far Jade's does.
pub fn ratio(cable: Cable) -> Text { "{cable.jade_strands}:{cable.gold_strands}" }

pub fn place(floor: Int) -> Text {
  if floor == lobby { "the lobby" } else if floor == roof { "the roof" } else { "floor {floor}" }
}

// A move as something to do, for a button.
pub fn command(game: Game, move: Move) -> Text {
  match move {
    :drive(cable, notches) => {
      car = game.rigging.car_on(cable, game.turn)
      "Drive {letter(car)} to {place(game.rigging.stop(cable, notches, game.turn))}"
    }
    :transfer(from, to) => "Transfer from {letter(from)} to {letter(to)}"
    :reconnect(first, second) => "Reconnect {letter(first)} and {letter(second)}"
  }
}

// All that a move does, in a sentence or two.
pub fn outcome(game: Game, move: Move) -> Text {
  after = game.after(move)
  match move {
    :drive(cable, _) => {
      (own, linked) =
        (game.rigging.car_on(cable, game.turn), game.rigging.car_on(cable, game.turn.rival()))
      "{travel(game, after, own)}, and {travel(game, after, linked)}.{doors(game, after)}"
    }
    :transfer(from, to) => "A {game.turn.title} guest crosses from {letter(from)} to {letter(to)} on {place(game.floor(from))}."
    :reconnect(first, second) => "{hanging(after, first)}, and {hanging(after, second)}."
  }
}

// What a move would do, if it were made now.
pub fn preview(race: Race, move: Move) -> Text {
  outcome(race.game(), move) + if race.would_draw(move) { " This draws the game." } else { "" }
}

fn travel(before: Game, after: Game, car: Car) -> Text {
  verb = if after.floor(car) > before.floor(car) { "climbs" } else { "sinks" }
  "{letter(car)} {verb} to {place(after.floor(car))}"
}

fn hanging(game: Game, car: Car) -> Text {
  "{letter(car)} takes the {game.rigging.cable_of(car).title} cable"
}

// Who gets out at the roof, and who gets in at the lobby.
fn doors(before: Game, after: Game) -> Text {
  var text = ""
  for crew in Crew.all {
    arrivals = after.score(crew) - before.score(crew)
    if arrivals == 1 { text += " A {crew.title} guest arrives." }
    if arrivals == 2 { text += " Two {crew.title} guests arrive." }
    if after.guests_boarded(crew) > before.guests_boarded(crew) {
      text += " A {crew.title} guest boards."
    }
  }

  text
}

// How a car moves in comparison with its counterweight.
pub fn gearing(rigging: Rigging, car: Car) -> Text {
  cable = rigging.cable_of(car)
  if cable.gold_strands == cable.jade_strands { return "even" }
  if cable.strands(owner(car)) == 1 { "fast" } else { "slow" }
}

// Whose turn it is, or how the game has ended.
pub fn headline(race: Race) -> Text {
  if race.is_drawn() { return "Drawn game" }
  crew = race.game().winner() else race.game().turn
  is_over = race.game().winner() is not none
  skill = race.setup.skill
    else return if is_over { "{crew.title} wins" } else { "{crew.title}'s turn" }
  if race.is_person(crew) {
    return if is_over { "You win" } else { "Your turn" }
  }

  if is_over { "The {skill.name} wins" } else { "The {skill.name} is thinking…" }
}

pub fn lesson_headline(game: Game, is_over: Bool) -> Text {
  if game.winner() is some(winner) {
    return if winner == :gold { "You win" } else { "Jade wins" }
  }

  if is_over { return "Jade holds out" }
  if game.turn == :gold { "Your turn" } else { "Jade is thinking…" }
}

pub fn welcome(is_newcomer: Bool) -> Text {
  "Bring three guests to the roof. Click an arrow or drag a car to drive it. "
    + "Every climb sends a rival car down."
    + if is_newcomer { " New here? Try a lesson." } else { "" }
}

pub fn challenge(move_count: Int) -> Text {
  "Win in {move_count.with_noun("move", "moves")}, whatever Jade does."
}

pub fn notice(loss: Loss) -> Text {
  match loss {
    :cut_short(moves_kept) => "The saved game couldn't be played past move {moves_kept}."
    :unreadable => "The saved game couldn't be read, so this is a new one."
  }
}

// The picture, for someone who can't see it.
pub fn description(game: Game) -> Text {
  bridges = game.hotel.bridges().map(bridge => {
    "{letter(bridge.west)} to {letter(bridge.east)} on {place(bridge.floor)}"
  })

  "{cars.map(car => describe_car(game, car)).join(" ")} Bridges join {bridges.join(", ")}."
}

fn describe_car(game: Game, car: Car) -> Text {
  guests = game.cabins[car].guests().map(guest => "a {guest.crew.title} guest")
  load = if guests.is_empty() { "empty" } else { "with {guests.join(" and ")}" }
  "{letter(car)} is at {place(game.floor(car))}, {load}."
}
