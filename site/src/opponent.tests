import ./hotel { Hotel }
import ./helpers { draw_or_lose, moves_of, played, raced, wandered }

// Plays a whole game, and gives every position of it.
fn duel(hotel: Hotel, gold: Skill, jade: Skill, seed: Int) -> List<Game> {
  var game = Game(hotel, if seed % 2 == 0 { :gold } else { :jade })
  var positions: List<Game> = [game]
  for _ in 0..120 {
    skill = if game.turn == :gold { gold } else { jade }
    game = game.after(choose(game, skill, positions, seed) else break)
    positions.push(game)
    if times_seen(game, positions) == 3 { break }
  }

  positions
}

fn wins_of_gold(hotel: Hotel, gold: Skill, jade: Skill) -> Int {
  var count = 0
  for seed in 0..10 {
    if duel(hotel, gold, jade, seed).last()?.winner() == :gold { count += 1 }
  }

  count
}

test "the concierge usually beats the bellhop" {
  for hotel in Hotel.all { expect wins_of_gold(hotel, :concierge, :bellhop) >= 8 }
}

// Gold shuttles whichever car is on the Rose cable, and pays no attention to Jade.
fn shuttle(game: Game) -> Move? {
  is_loaded = game.cabins[game.rigging.car_on(:rose, :gold)].count(:gold) > 0
  drives = [2, 1].map(size => Move.drive(:rose, if is_loaded { size } else { -size }))
  drives.first_where(move => game.allows(move)) else choose(game, :bellhop, [], 0)
}

test "the manager beats a crew that only shuttles its fast car, even if that crew goes first" {
  set_time_limit(120s)
  for hotel in Hotel.all {
    var game = Game(hotel, :gold), earlier = List<Game>()
    while game.winner() is none and earlier.size < 100 {
      earlier.push(game)
      move = if game.turn == :gold { shuttle(game) } else { choose(game, :manager, earlier, 1) }
      game = game.after(move else break)
    }

    expect game.winner() == :jade
  }
}

test "the linked car's stop is given for a drive, and only for a drive" {
  expect linked_stop(played([]), :drive(:rose, 2)) == Stop { car: 3, floor: 6 }
  expect linked_stop(played([:drive(:rose, 2)]), :drive(:iris, -1)) == Stop { car: 2, floor: 7 }
  expect linked_stop(played([:drive(:rose, 2)]), :reconnect(0, 1)) is none
}

test "a drive is passed over if the linked car would stop at the roof with the winning guest" {
  // Gold has two guests on the roof, and a third in A on floor 6.
  game = played(moves_of("B4 E2 BR EL B4 E2 BL EL B4 E2 BR F2 B6"))
  blunder = Move.drive(:pearl, 2)
  expect linked_stop(game, blunder) == Stop { car: 0, floor: 8 }
  expect foreseen_winner(game, blunder) == :gold
  expect shortlist(game) == game.moves().filter(move => move != blunder)
}

test "a position that has come up often is avoided" {
  game = played([:drive(:rose, 2)])
  usual = choose(game, :concierge, [], 1) else panic("there's no move")
  expect choose(game, :concierge, List.filled(20, game.after(usual)), 1) != usual
}

test "the three strengths look 1, 3 and 6 turns ahead, and no whim is worth half a guest" {
  expect Skill.all.map(skill => skill.depth) == [1, 3, 6]
  expect Skill.all.all(skill => 0 < skill.whim < 50)
  expect Skill.manager.whim < Skill.concierge.whim < Skill.bellhop.whim
}

// The rating without alpha-beta's shortcuts.
fn plain_rating(game: Game, depth: Int) -> Int {
  if depth == 0 or game.winner() is not none { return search.rate(game, depth, -99_999, 99_999) }
  game.moves().map(move => -plain_rating(game.after(move), depth - 1)).max() else panic("no move")
}

test "the search's shortcuts don't change its rating" (hotel: Hotel, picks: [u8]) {
  game = wandered(hotel, picks)
  expect search.rate(game, 3, -99_999, 99_999) == plain_rating(game, 3)
}

// Whether a crew can win within this many turns, whatever the other does. It uses no ratings.
fn can_force_win(game: Game, crew: Crew, turns: Int) -> Bool {
  if game.winner() is not none or turns == 0 { return game.winner() == crew }
  if game.turn == crew {
    game.moves().any(move => can_force_win(game.after(move), crew, turns - 1))
  } else {
    game.moves().all(move => can_force_win(game.after(move), crew, turns - 1))
  }
}

test "as far as it looks ahead, each strength wins as soon and loses as late as it can" {
  set_time_limit(120s)
  for seed in 0..12 {
    positions = duel(Hotel.all[seed % Hotel.all.size], :bellhop, :bellhop, seed)
    for game in positions[positions.size - 6..positions.size - 1] {
      for skill in Skill.all { expect_best_ending(game, skill, seed) }
    }
  }
}

fn expect_best_ending(game: Game, skill: Skill, seed: Int) {
  chosen = game.after(choose(game, skill, [], seed) else panic("there's no move"))
  others = game.moves().map(move => game.after(move))
  for turns in 0..skill.depth {
    if others.any(other => can_force_win(other, game.turn, turns)) {
      expect can_force_win(chosen, game.turn, turns)
    }

    if others.any(other => not can_force_win(other, game.turn.rival(), turns)) {
      expect not can_force_win(chosen, game.turn.rival(), turns)
    }
  }
}

test "the hint, the concierge and the manager draw a game that they'd otherwise lose" (seed: Int) {
  race = raced(draw_or_lose(), skill: each(Skill.concierge, Skill.manager), seed: seed)
  expect race.moves().size == 5
  for move in race.moves() {
    next = raced(draw_or_lose() + [move])
    expect if move == :drive(:iris, -2) {
      next.is_drawn()
    } else {
      can_force_win(next.game(), :gold, 1)
    }
  }

  expect race.reply() == Move.drive(:iris, -2) and race.hint() == Move.drive(:iris, -2)
}

test "whichever move would draw, it's preferred to any loss in sight, and never to a win" {
  set_time_limit(120s)
  var saved = 0, declined = 0
  for seed in 0..6 {
    positions = duel(Hotel.all[seed % Hotel.all.size], :bellhop, :bellhop, seed)
    for game in positions[positions.size - 4..positions.size - 1] {
      for skill in Skill.all {
        moves = game.moves()
        won = moves.filter(move => can_force_win(game.after(move), game.turn, skill.depth - 1))
        lost =
          moves.filter(move => can_force_win(game.after(move), game.turn.rival(), skill.depth - 1))
        for drawing in moves.filter(move => game.after(move).winner() is none) {
          chosen = choose(game, skill, List.filled(2, game.after(drawing)), seed)
          if won.any(move => move != drawing) {
            expect chosen != drawing
            declined += 1
          } else if moves.all(move => move == drawing or lost.has(move)) {
            expect chosen == drawing
            saved += 1
          }
        }
      }
    }
  }

  expect saved > 0 and declined > 0
}
