// One frame of the picture: where every car, cable and guest is, even partway through a move.
import ./building { Car, Crew, cars, lobby, owner, roof }
import ./cabin { Guest }
import ./game { Game, Move }
import ./layout { Point, floor_y, shaft_x }
import ./rigging { Cable }
import ./whereabouts { place_of }

const queue_length = 3

// The seats leave room between them for the car's letter.
const seat_offset = 18.0

pub data Figure { key guest: Guest, feet: Point }

// `hooks` has the place where each cable meets Gold's car, and where it meets Jade's.
pub data Pose { floors: List<F64>, hooks: List<(Point, Point)>, figures: List<Figure> }

pub fn at_rest(game: Game) -> Pose { wound(game, :pearl, 0.0) }

// The hotel with one winch turned by any part of a drive, before anyone gets in or out.
pub fn wound(game: Game, cable: Cable, notches: F64) -> Pose {
  floors = cars.map(car => {
    climb = if game.rigging.cable_of(car) == cable { cable.climb_per_notch(owner(car)) } else { 0 }
    F64(game.floor(car)) + notches * F64(climb)
  })

  Pose {
    floors,
    hooks: game.rigging.pairs.map(pair => (hook(pair.gold, floors), hook(pair.jade, floors))),
    figures: Crew.all.flat_map(crew => figures_of(game, crew, floors)),
  }
}

fn hook(car: Car, floors: [F64]) -> Point {
  Point { x: shaft_x(car), y: floor_y(floors[car]) - layout.car_height }
}

fn figures_of(game: Game, crew: Crew, floors: [F64]) -> List<Figure> {
  boarded = game.guests_boarded(crew)
  var figures = List<Figure>(), on_roof = 0
  for number in 0..boarded + queue_length {
    guest = Guest { crew, number }
    match place_of(game, guest) {
      :queue => figures.push(Figure {
        guest,
        feet: in_atrium(crew, lobby, queue_length - (number - boarded)),
      })
      :riding(car) => {
        offset = if game.cabins[car].left == guest { -seat_offset } else { seat_offset }
        figures.push(Figure {
          guest,
          feet: Point { x: shaft_x(car) + offset, y: floor_y(floors[car]) },
        })
      }
      :terrace => {
        figures.push(Figure { guest, feet: in_atrium(crew, roof, on_roof) })
        on_roof += 1
      }
    }
  }

  figures
}

// A place to stand on a crew's side of the lobby or the terrace, counted from the middle.
pub fn in_atrium(crew: Crew, floor: Int, place: Int) -> Point {
  Point {
    x: layout.middle + layout.side(crew) * (18.0 + 23.0 * F64(place)),
    y: floor_y(F64(floor)),
  }
}

// A pose to move to, how long to take over it, and the crews whose guests it brings to the roof.
pub data Keyframe { pose: Pose, time: Duration, arrivals: List<Crew> = [] }

// In a drive the cars move first, and then the guests get in and out.
pub fn keyframes(game: Game, move: Move) -> List<Keyframe> {
  after = game.after(move)
  settled = Keyframe { pose: at_rest(after), time: 750ms }
  :drive(cable, notches) = move else return [settled]
  [
    Keyframe {
      pose: wound(game, cable, F64(notches)),
      time: 450ms + 200ms * notches.abs(),
      arrivals: Crew.all.filter(crew => after.score(crew) > game.score(crew)),
    },
    settled,
  ]
}

// The pose that's this share of the way to another. Both ends of a cable move evenly, so it stays
// the same length on the way.
pub fn Pose.toward(self, target: Pose, share: F64) -> Pose {
  Pose {
    floors: cars.map(car => layout.mix(@floors[car], target.floors[car], share)),
    hooks: List.filled_by(@hooks.size, index => {
      (from, to) = (@hooks[index], target.hooks[index])
      (from.0.toward(to.0, share), from.1.toward(to.1, share))
    }),
    figures: target.figures.map(figure => {
      Figure { ..figure, feet: @feet_of(figure.guest).toward(figure.feet, share) }
    }),
  }
}

// A guest who isn't in the picture yet comes in by the front door.
fn Pose.feet_of(self, guest: Guest) -> Point {
  @figures.first_where(figure => figure.guest == guest)?.feet
    else Point { x: layout.middle, y: layout.ground }
}
