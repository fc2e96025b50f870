import ./helpers { moves_of, played, wandered }
import ./hotel { Hotel }

test "each guest is drawn once: in their car, on the roof or in the queue" (
  hotel: Hotel,
  picks: [u8],
) {
  game = wandered(hotel, picks)
  figures = at_rest(game).figures
  expect figures.all(figure => figures.count(other => other.guest == figure.guest) == 1)
  expect figures.all(figure => figures.count(other => other.feet == figure.feet) == 1)
  for car in cars {
    inside = figures.filter(figure => (figure.feet.x - shaft_x(car)).abs() < 20.0)
    expect Set.of(inside.map(figure => figure.guest)) == Set.of(game.cabins[car].guests())
    expect inside.all(figure => figure.feet.y == floor_y(F64(game.floor(car))))
  }

  for crew in Crew.all {
    outside = figures.filter(
      figure => figure.guest.crew == crew and (figure.feet.x - layout.middle).abs() < 100.0
    )
    expect outside.count(figure => figure.feet.y == floor_y(8.0)) == game.score(crew)
    expect outside.count(figure => figure.feet.y == floor_y(0.0)) == 3
  }
}

test "of two guests in a car, only the one who crosses is drawn moving" {
  game = played(moves_of("B4 E2 A>B EL"))
  before = at_rest(game).figures
  moved = at_rest(game.after(:transfer(1, 5))).figures.filter(figure => not before.has(figure))
  expect moved
    == [Figure { guest: Guest { crew: :gold, number: 0 }, feet: Point { x: 724.0, y: 472.0 } }]
}
