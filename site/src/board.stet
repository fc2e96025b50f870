// The picture of the hotel.
import ./activity
import ./building { Crew, cars }
import ./dragging
import ./finale { Fireworks }
import ./game { Game }
import ./ghosts { Ghosts }
import ./layout
import ./machinery { Cab, Rope, Winch }
import ./marks { Marks }
import ./notebook { Route }
import ./people { Person }
import ./pose { Pose }
import ./previews
import ./rigging { Cable }
import ./scenery { Scenery }
import ./session
import ./words

pub view Board(game: Game, pose: Pose) {
  <svg
    class="board"
    viewBox="0 0 {layout.width} {layout.height}"
    role="img"
    aria-label={words.description(game)}
    on.pointermove={dragging.pull(event)}
    on.pointerup={dragging.release(event)}
    on.pointercancel={dragging.cancel()}
  >
    <Scenery hotel={game.hotel}/>
    <Route/>
    for cable in Cable.all {
      (gold_hook, jade_hook) = pose.hooks[Int(cable)]
      <Rope cable={cable} gold_hook={gold_hook} jade_hook={jade_hook}/>
      <Winch
        cable={cable}
        gold_hook={gold_hook}
        holder={Crew.all.first_where(crew => game.holds(crew, cable))}
      />
    }
    for car in cars {
      <Cab
        car={car}
        floor={pose.floors[car]}
        is_draggable={dragging.can_drag(car)}
        on.pointerdown={dragging.grab(car, event)}
        on.pointermove={}
      />
    }
    for figure in pose.figures { <Person figure={figure}/> }
    if previews.aimed is some(move) { <Ghosts game={game} move={move}/> }
    if not dragging.is_dragging { <Marks game={game} moves={activity.choices}/> }
    if session.champion is some(winner) { <Fireworks winner={winner}/> }
  </svg>
}
