// What the tests of several files share.
import crc
import random
import ./building { Crew, cars }
import ./game { Game, Move, every_move }
import ./hotel { Hotel }
import ./lesson { Lesson, lead_in }
import ./notation { move_from }
import ./opponent { Skill }
import ./race { Race, Setup }
import ./rigging { Cable }

// The moves that lead on from a hotel's opening, written as in "B4 F>A A=B" (see notation.stet).
pub fn moves_of(codes: Str, hotel: Hotel = :meridian, first: Crew = :gold) -> List<Move> {
  var game = Game(hotel, first), moves = List<Move>()
  for code in codes.words() {
    move = move_from(game, code)
    moves.push(move)
    game = game.after(move)
  }

  moves
}

// The game after these moves, with Gold going first.
pub fn played(moves: [Move], hotel: Hotel = :meridian) -> Game {
  var game = Game(hotel, :gold)
  for move in moves { game = game.after(move) }
  game
}

// A game that's played by using each number to pick one of the moves that are allowed.
pub fn wandered(hotel: Hotel, picks: [u8]) -> Game {
  var game = Game(hotel, :gold)
  for pick in picks {
    moves = game.moves()
    if moves.is_empty() { break }
    game = game.after(moves[Int(pick) % moves.size])
  }

  game
}

// Both crews run their fast cars up and down, until each has two guests on the roof and a third on
// floor 4. Gold is to move.
pub fn neck_and_neck() -> List<Move> {
  moves_of("B4 E4 BR ER B4 E4 BL EL B4 E4 BR ER B4 E4 BL EL B4 E4")
}

// The race after these moves. It's between two friends, unless the page is given a skill.
pub fn raced(
  moves: [Move],
  hotel: Hotel = :meridian,
  first: Crew = :gold,
  skill: Skill? = none,
  seed: Int = 1,
) -> Race {
  var race = Race(Setup { hotel, first, skill }, seed)
  for move in moves { expect race.play(move) }
  race
}

// The guests in A and F trade cars and trade back, which brings up the opening at every fourth
// move.
pub fn trading_cars(move_count: Size) -> List<Move> {
  round = moves_of("A>F F>A F>A A>F")
  List.filled_by(move_count, index => round[index % 4])
}

// Gold leads 2 to 1, and wins after any of Jade's five moves but E to floor 4, which draws.
pub fn draw_or_lose() -> List<Move> {
  moves_of("B4 F>A BR F2 B4 FL BL F1 B4 E4 B6 EL B4 E4 B6 EL B4")
}

// A lesson's start as a race between two friends, with the moves that led to it.
pub fn race_to(lesson: Lesson) -> Race {
  raced(moves_of(lead_in(lesson), hotel: lesson.hotel), hotel: lesson.hotel)
}

// A slow model of a forced win. It plays by all of a race's rules, so a draw would spoil the win.
pub fn is_won_in_time(race: Race, moves_left: Int) -> Bool {
  if race.is_over() { return race.game().winner() == :gold }

  is_golds_turn = race.game().turn == :gold
  if is_golds_turn and moves_left == 0 { return false }
  for move in race.moves() {
    var next = copy race
    expect next.play(move)
    is_won = is_won_in_time(next, moves_left - Int(is_golds_turn))
    if is_won == is_golds_turn { return is_won }
  }

  not is_golds_turn
}

// Gold has won, by 3 guests to 1.
pub fn won_by_gold() -> Race { raced(moves_of("C6 D6 B>E DR C4 D6 B>A F2 A>D FL BL")) }

// A race of this many moves that's still going.
pub fn long_race(move_count: Int, seed: Int = 1) -> Race {
  raced(long_walk(move_count), seed: seed)
}

// This many allowed moves in the Meridian, which lift nobody to the roof and don't draw. They're
// found without a Race, which would take minutes over 100,000.
pub fn long_walk(move_count: Int) -> List<Move> {
  var game = Game(:meridian, :gold), walk = List<Move>(), rng = random.new(1)
  var times_seen = Map<List<Int>, Int>()
  times_seen[position_key(game)] = 1
  while walk.size < move_count {
    moves = game.moves()
    move = moves[rng.below(moves.size)]
    next = game.after(move)
    edit times = times_seen.get_or_insert(position_key(next), 0)
    if times < 2 and Crew.all.all(crew => next.score(crew) == 0) {
      times += 1
      game = next
      walk.push(move)
    }
  }

  walk
}

fn position_key(game: Game) -> List<Int> {
  var key: List<Int> = [Int(game.turn)]
  for car in cars {
    key.extend([game.floor(car), Int(game.rigging.cable_of(car))])
  }

  for crew in Crew.all {
    for car in cars { key.push(game.cabins[car].count(crew)) }
    for cable in Cable.all { key.push(Int(game.holds(crew, cable))) }
  }

  key
}

// The link that someone who knows the format could write, for two friends in the Meridian.
pub fn forged(moves: [Move]) -> Text {
  letters = "abcdefghijklmnopqrstuvwxyzABCDEFGHIJKLMNOPQRSTUVWXYZ"
  var body = "aaa"
  for move in moves {
    body.push(letters[every_move.find(move) else panic("every move is listed")])
  }

  body += "-1"
  "{body}_{Int(crc.crc32(0, body)).hex(8)}"
}
