import random
import test_tabs { BrowserTab, css, open_tab, wait }
import ./building { owner }
import ./helpers { moves_of }
import ./hotel { Hotel }
import ./page_helpers {
  cable_ends, car_floors, guest_places, mark, open_on_phone, open_saved, open_with_friend, places,
  reload_with,
}
import ./race { Setup }
import ./saving { SavedRace }

with test_tabs

test "pointing at a stop shows where both cars would go, and moves nothing" {
  tab = open_tab("/")
  tab.hover(mark("Drive B to floor 4"))
  expect places(tab, ".phantom") == ["B4", "D6"]
  expect tab.texts(css(".news p")) == ["If you do: B climbs to floor 4, and D sinks to floor 6."]
  expect car_floors(tab) == [4.0, 0.0, 8.0, 8.0, 0.0, 4.0]
  tab.hover(css("h1"))
  expect tab.count(css(".phantom")) == 0
}

test "a button that has the focus shows its move too" {
  tab = open_tab("/")
  tab.focus("Drive C to floor 7")
  expect places(tab, ".phantom") == ["C7", "E2"]
}

test "each kind of move can be made in the picture" {
  tab = open_with_friend()
  for move in ["Drive B to floor 4", "Transfer from F to A", "Reconnect A and B"] {
    tab.click(mark(move))
    wait(2s)
  }

  expect car_floors(tab)[1] == 4.0 and guest_places(tab, "jade")[0] == "A4"
  expect cable_ends(tab, "rose") == "AD"
}

test "the picture has a mark for every button, and each stop is at its own floor" {
  tab = open_tab("/")
  expect tab.count(css(".mark")) == 9 and tab.count(css(".controls button")) == 9
  expect places(tab, ".mark:has(.landing)", part: ".landing")
    == ["A6", "A5", "A3", "A2", "B4", "B2", "C7", "C6"]
}

test "a preview doesn't come back after its move has been made" {
  tab = open_tab("/")
  tab.click(mark("Drive B to floor 2"))
  wait(4s)
  expect tab.is_visible("Drive B to floor 4") and tab.count(css(".phantom")) == 0
}

test "a stop's arrow points the way that the car would go" {
  tab = open_tab("/")
  expect tab.attribute(css("[data-move='Drive A to floor 5'] .sign"), "d") == "M -7 3 L 0 -4 L 7 3"
  expect tab.attribute(css("[data-move='Drive A to floor 3'] .sign"), "d") == "M -7 -3 L 0 4 L 7 -3"
}

test "a transfer's mark sits on the car that the guest would enter, and names the one they'd leave" {
  tab = open_tab("/")
  expect places(tab, ".mark:has(.doorway)", part: ".doorway") == ["F4"]
  expect tab.texts(css(".doorway")) == ["A"]
  tab.hover(mark("Transfer from A to F"))
  expect places(tab, ".phantom") == ["F4"]
}

test "a reconnection's mark ties its two cars together" {
  tab = open_saved([:drive(:rose, 2), :drive(:pearl, -2)])
  expect tab.attribute(css(".tie"), "d") == "M 530 357 v 5 H 706 v -5"
  tab.focus("Reconnect D and F")
  expect places(tab, ".phantom") == ["D6", "F6"]
}

test "the outer cars' reconnection isn't hidden by a transfer into the car between them" {
  tab = open_saved(moves_of("B2 E2 B>E F5", hotel: :orangery), hotel: :orangery)
  reconnection = tab.bounding_box(css("[data-move='Reconnect A and C'] .face"))
  expect not reconnection.overlaps(
    tab.bounding_box(css("[data-move='Transfer from E to B'] .face"))
  )
}

test "a finger's first tap on a mark previews it, and its second on the same mark makes the move" {
  tab = open_on_phone()
  tab.tap(mark("Drive A to floor 5"))
  wait(2s)
  expect tab.texts(css(".news p")) == ["If you do: A climbs to floor 5, and F sinks to floor 3."]
  expect places(tab, ".phantom") == ["A5", "F3"]
  tab.tap(mark("Drive A to floor 6"))
  wait(2s)
  expect tab.texts(css(".news p")) == ["If you do: A climbs to floor 6, and F sinks to floor 2."]
  expect car_floors(tab) == [4.0, 0.0, 8.0, 8.0, 0.0, 4.0] and tab.is_disabled("Undo")
  tab.tap(mark("Drive A to floor 6"))
  wait(1s)
  expect car_floors(tab) == [6.0, 0.0, 8.0, 8.0, 0.0, 2.0] and tab.count(css(".phantom")) == 0
}

// Taps the middle of a target, even if it's a disabled button.
fn touch(tab: BrowserTab, target: Str) {
  box = tab.bounding_box(target)
  tab.finger_down(css("main"), box.x + box.width / 2.0, box.y + box.height / 2.0)
  tab.finger_up()
  wait(500ms)
}

test "a tap anywhere else drops the preview, so the mark needs two more" {
  set_time_limit(120s)
  tab = open_on_phone()
  for elsewhere in [css(".board"), css("#car-1"), css("h1"), css(".news"), "Bell", "Undo"] {
    touch(tab, mark("Transfer from A to F"))
    expect places(tab, ".phantom") == ["F4"]
    touch(tab, elsewhere)
    expect tab.count(css(".phantom")) == 0 and tab.is_disabled("Undo")
  }
}

test "a hinted mark needs two taps too, and a tap's preview goes when the game changes" {
  tab = open_on_phone()
  reload_with(tab, SavedRace { setup: Setup { skill: none }, seed: 1, moves: [] })
  before = tab.stored(:local, "race")
  tab.tap("Hint")
  hinted = mark(tab.attribute(css("button.aimed"), "aria-label") else "")
  tab.tap(hinted)
  expect tab.texts(css(".news p"))[0].starts_with("If you do: ") and tab.is_disabled("Undo")
  tab.tap(hinted)
  wait(2s)
  tab.tap(mark("Drive E to floor 2"))
  expect tab.count(css(".phantom")) == 2 and tab.is_visible("Moves so far (1)")
  tab.store(:local, "race", before)
  wait(1s)
  expect tab.count(css(".phantom")) == 0 and tab.is_disabled("Undo")
}

test "on a touch screen, a button or a mouse still moves at once" {
  tab = open_on_phone()
  tab.tap(mark("Drive A to floor 5"))
  if each(true, false) {
    tab.tap("Drive A to floor 6")
  } else {
    tab.click(mark("Drive A to floor 6"))
  }

  wait(1s)
  expect car_floors(tab)[0] == 6.0
}

// What kind of mark a move has, and the shaft and floor that it's drawn by.
data Site { kind: Text, car: Car, floor: Int }

fn site_of(game: Game, moves: [Move], move: Move) -> Site {
  match move {
    :drive(cable, notches) => Site {
      kind: "a stop",
      car: game.rigging.car_on(cable, game.turn),
      floor: game.rigging.stop(cable, notches, game.turn),
    }
    :transfer(_, to) => {
      count = moves.count(other => other is :transfer(_, target) and target == to)
      Site { kind: "one of {count} transfers", car: to, floor: game.floor(to) }
    }
    :reconnect(first, second) => Site {
      kind: "a tie across {second - first}",
      car: first,
      floor: game.floor(first),
    }
  }
}

// The ways in which two marks are neighbors in this position.
fn neighbors(game: Game) -> List<Text> {
  moves = game.moves()
  sites = moves.map(move => site_of(game, moves, move))
  sites.flat_map(one => {
    sites
      .filter(other => owner(other.car) == owner(one.car) and 0 <= one.floor - other.floor <= 1)
      .map(
        other => "{one.kind}, {other.kind}: {other.car - one.car} across, {one.floor - other.floor} down"
      )
  })
}

// Crowded positions are rare, so this looks through many games, and draws each position in which
// two marks are neighbors in a new way.
test "no mark covers any of another, and no mark or guest covers a car's letter" {
  set_time_limit(240s)
  tab = open_tab("/")
  var seen = Set<Text>(), rng = random.new(1)
  for round in 0..1500 {
    hotel = Hotel.all[round % Hotel.all.size]
    var game = Game(hotel, :gold), played = List<Move>()
    while game.winner() is none and played.size < 40 {
      known = seen.size
      for way in neighbors(game) { seen.add(way) }
      if seen.size > known { expect_marks_apart(tab, hotel, played) }

      moves = game.moves()
      move = moves[rng.below(moves.size)]
      played.push(move)
      game = game.after(move)
    }
  }

  // The games have to reach the crowded positions.
  expect seen.has("a tie across 2, one of 1 transfers: 1 across, 1 down")
  expect seen.has("one of 3 transfers, one of 2 transfers: 1 across, 0 down")
}

fn expect_marks_apart(tab: BrowserTab, hotel: Hotel, played: [Move]) {
  reload_with(tab, SavedRace { setup: Setup { hotel, skill: none }, seed: 1, moves: played })
  faces = tab.bounding_boxes(css(".mark .face"))
  for index, face in faces {
    expect faces[..index].filter(other => other.overlaps(face)) == []
  }

  covers = faces + tab.bounding_boxes(css(".guest, .tie"))
  for letter in tab.bounding_boxes(css(".cab .letter")) {
    expect covers.filter(cover => cover.overlaps(letter)) == []
  }
}
