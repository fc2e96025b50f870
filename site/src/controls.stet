// A button for every move that can be made.
import icons { Icon }
import ./activity
import ./building { Car, Crew, cars, owner }
import ./game { Game, Move }
import ./previews
import ./rigging { every_drive }
import ./session
import ./words

pub view Controls(game: Game) {
  live crew: Crew = if activity.is_pages_turn { :gold } else { game.turn }

  <section class="controls {@crew.name}" aria-label="Moves" tabindex="-1">
    <h2>"Drive"</h2>
    <div>
      for car in cars {
        if owner(car) == @crew { <Drives game={game} car={car}/> }
      }
    </div>
    <h2>"Transfer"</h2>
    <Choices game={game} moves={activity.choices.filter(move => move is :transfer(_, _))}>
      "Needs a guest, and a car with room at the same bridge."
    </Choices>
    <h2>"Reconnect"</h2>
    <Choices game={game} moves={activity.choices.filter(move => move is :reconnect(_, _))}>
      "Needs two level cars in one wing."
    </Choices>
  </section>
}

view Drives(game: Game, car: Car) {
  live cable = game.rigging.cable_of(car)
  live rival = owner(car).rival()
  live linked = words.letter(game.rigging.counterweight(car))

  <div class="drives {@cable.name}">
    <b>{words.letter(car)}</b>
    <span>"{words.gearing(game.rigging, car)}, with {@linked}"</span>
    if game.holds(@rival, @cable) {
      <small>"{@rival.title} holds this winch"</small>
    } else {
      // The lowest stop comes first, whichever way the winch turns to get there.
      for notches in every_drive.sorted_by(
        notches => game.rigging.stop(@cable, notches, game.turn)
      ) {
        move = Move.drive(@cable, notches)
        if not activity.choices.has(move) { continue }
        stop = game.rigging.stop(@cable, notches, game.turn)
        <MoveButton game={game} move={move}>
          <Icon name={if stop > game.floor(car) { icons.chevron_up } else { icons.chevron_down }}/>
          {words.floor_mark(stop)}
        </MoveButton>
      }
    }
  </div>
}

// The children say what's missing when there are no such moves.
view Choices(game: Game, moves: List<Move>, children: view()) {
  <div class="choices">
    if activity.choices.size > 0 and moves.is_empty() { <small>children()</small> }
    for move in moves key move {
      <MoveButton game={game} move={move}>
        match move {
          :transfer(from, to) => {
            {words.letter(from)} <Icon name={icons.arrow_right}/> {words.letter(to)}
          }
          :reconnect(first, second) => {
            {words.letter(first)} <Icon name={icons.arrow_left_right}/> {words.letter(second)}
          }
          :drive(_, _) => {}
        }
      </MoveButton>
    }
  </div>
}

// A button may appear under a resting pointer. Its preview waits for the pointer to move, or it
// would hide the news of the last turn.
view MoveButton(game: Game, move: Move, children: view()) {
  <button
    aria-label={words.command(game, move)}
    class.aimed={previews.aimed == move}
    on.pointermove={previews.aim(move)}
    on.pointerleave={previews.aim(none)}
    on.focus={previews.aim(move)}
    on.blur={previews.aim(none)}
    on.click={session.play(move)}
  >
    children()
  </button>
}
