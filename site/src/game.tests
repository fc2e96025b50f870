import ./helpers { moves_of, neck_and_neck, played, wandered }

test "each crew starts with a guest on the even cable, and one in its fast car" {
  game = Game(:meridian, :gold)
  expect game.cabins.map(cabin => cabin.count(:gold)) == [1, 1, 0, 0, 0, 0]
  expect game.cabins.map(cabin => cabin.count(:jade)) == [0, 0, 0, 0, 1, 1]
}

test "every hotel is the same for both crews" (hotel: Hotel) {
  expect starting_floors(hotel).reversed() == starting_floors(hotel).map(floor => floor)
  for bridge in hotel.bridges() {
    expect hotel.has_bridge(bridge.floor, 5 - bridge.east, 5 - bridge.west)
  }
}

test "a guest gets out at the roof, and only an empty car takes one on in the lobby" {
  game = played(moves_of("A6 E2 AR E4"))
  expect game.score(:gold) == 1 and game.cabins[0].is_empty()
  expect game.floor(5) == lobby and game.cabins[5].count(:jade) == 1

  // Gold's trip back down lifts Jade's guest to the roof.
  var back = game
  for notches in [1, 1, -1, -1] {
    back = back.after(:drive(:pearl, -2)).after(:drive(:iris, notches))
  }

  expect back.score(:gold) == 1 and back.score(:jade) == 1
  expect back.cabins[0].guests() == [Guest { crew: :gold, number: 2 }]
}

test "a crew holds a winch until it drives another" {
  game = played([:drive(:rose, 1)])
  expect not game.allows(:drive(:rose, -1))
  expect game.after(:drive(:iris, -1)).allows(:drive(:rose, 1))
  expect played(moves_of("B2 E2 A5")).allows(:drive(:rose, -1))
}

test "a guest can cross into a rival's car, and keeps their crew" {
  game = played(moves_of("B4 E4 B>E"))
  expect game.cabins[1].is_empty()
  expect game.cabins[4].count(:gold) == 1 and game.cabins[4].count(:jade) == 1
  expect not game.allows(:drive(:rose, 1))

  delivered = game.after(:drive(:iris, -2))
  expect delivered.score(:gold) == 1 and delivered.score(:jade) == 1
}

test "a transfer needs the crew's own guest, a level car and one bridge that reaches both" {
  opening: List<Move> = [:drive(:rose, 2), :drive(:iris, -2)]
  expect played(opening).allows(:transfer(1, 5))
  expect not played(opening).allows(:transfer(4, 5))
  expect not played(opening).allows(:transfer(1, 2))
  expect not played([]).allows(:transfer(1, 4))

  // The Belvedere has a bridge in each wing on floor 4, and they don't meet.
  expect played(opening, hotel: :belvedere).allows(:transfer(1, 0))
  expect not played(opening, hotel: :belvedere).allows(:transfer(1, 5))
}

test "a full car takes nobody else" {
  game = played(moves_of("B4 E4 B>A"))
  expect game.cabins[0].is_full()
  expect game.allows(:transfer(4, 5)) and not game.allows(:transfer(4, 0))
}

test "a reconnection can't be undone on the very next turn" {
  game = played([:drive(:rose, 2), :reconnect(0, 1)])
  expect game.rigging.cable_of(0) == :rose
  expect not game.allows(:reconnect(0, 1)) and not game.allows(:reconnect(1, 0))
  expect game
    .after(:drive(:rose, 1))
    .after(:drive(:iris, -1))
    .after(:drive(:rose, -1))
    .allows(:reconnect(0, 1))
}

test "the third guest on the roof ends the game" {
  expect played(neck_and_neck()).winner() is none
  game = played(neck_and_neck()).after(:drive(:rose, 2))
  expect game.winner() == :gold and game.score(:jade) == 2
  expect game.moves().is_empty()
}

test "if one car brings both crews their third guest, its driver wins" {
  game = played(neck_and_neck() + [:transfer(1, 4), :drive(:iris, -2)])
  expect game.score(:gold) == 3 and game.score(:jade) == 3
  expect game.winner() == :jade
}

test "the list of moves has each one that's allowed, once" (hotel: Hotel, picks: [u8], move: Move) {
  game = wandered(hotel, picks)
  expect game.moves().count(listed => listed == move) == if game.allows(move) { 1 } else { 0 }
}
