// Compares the picture with the game, all through games that are played at random.
import random
import test_tabs { BrowserTab, css, open_tab, wait }
import ./hotel { Hotel }
import ./page_helpers {
  cable_ends, car_floors, guest_places, hanging_length, lit_lamps, mute, start_game,
}

with test_tabs

test "the picture follows any mix of moves, Undo and reloads, and no cable is drawn stretched" {
  set_time_limit(480s)
  for hotel in Hotel.all {
    tab = open_tab("/", browser: hotel.name)
    mute(tab)
    start_game(tab, [hotel.title, "A friend"])
    lengths = drawn_lengths(tab)
    var rng = random.new(Int(hotel)), past = List<Game>(), game = Game(hotel, :gold)
    for _ in 0..50 {
      tab.set_frame_rate(5)
      moves = game.moves()
      choice = rng.below(10)
      if choice == 0 {
        tab.reload()
      } else if choice == 1 or moves.is_empty() {
        tab.press("u")
        game = past.pop() else game
      } else {
        move = moves[rng.below(moves.size)]
        tab.click(words.command(game, move))
        past.push(game)
        game = game.after(move)
      }

      for pause in [400ms, 2s] {
        wait(pause)
        expect drawn_lengths(tab) == lengths
        expect car_floors(tab).all(floor => 0.0 <= floor <= 8.0)
      }

      expect_picture_of(tab, game)
    }

    tab.close()
  }
}

fn drawn_lengths(tab: BrowserTab) -> List<Text> {
  Cable.all.map(cable => hanging_length(tab, cable.name).to_fixed(2))
}

fn expect_picture_of(tab: BrowserTab, game: Game) {
  expect car_floors(tab) == cars.map(car => F64(game.floor(car)))
  expect Cable.all.map(cable => cable_ends(tab, cable.name))
    == game.rigging.pairs.map(pair => words.letter(pair.gold) + words.letter(pair.jade))

  for crew in Crew.all {
    riders: List<Text> = cars.flat_map(
      car => List.filled(game.cabins[car].count(crew), "{words.letter(car)}{game.floor(car)}")
    )
    others: List<Text> = List.filled(game.score(crew), "-8") + ["-0", "-0", "-0"]
    expect guest_places(tab, crew.name).sorted() == (riders + others).sorted()
  }

  expect lit_lamps(tab) == (min(game.score(:gold), 3), min(game.score(:jade), 3))

  // Every move that's allowed has a mark and a button, and no other does.
  expect tab.count(css(".mark")) == game.moves().size
  expect tab.count(css(".controls button")) == game.moves().size
  for move in game.moves() {
    command = words.command(game, move)
    expect tab.count(css("[data-move='{command}'], button[aria-label='{command}']")) == 2
  }
}
