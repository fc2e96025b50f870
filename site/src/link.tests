import ./helpers { forged, long_race, long_walk, moves_of, raced, trading_cars, won_by_gold }

test "any race comes back from its link, and from no shorter piece of it" (
  setup: Setup,
  seed: Int,
  picks: List<u8>,
) {
  var race = Race(setup, seed)
  for pick in picks {
    moves = race.moves()
    if moves.is_empty() { break }
    expect race.play(moves[Int(pick) % moves.size])
  }

  text = write(race)
  expect read(text) == race
  expect text.bytes.all(byte => byte is 'a'..='z' | 'A'..='Z' | '0'..='9' | '-' | '_')
  for size in 0..text.size { expect read(text.first_bytes(size)) is none }
}

test "100 moves take at most 300 characters, with any seed" {
  race = long_race(100, seed: each(0, 999_999, Int.min_value(), Int.max_value()))
  expect write(race).size <= 133 and read(write(race)) == race
}

test "2,000 moves come back from their link with any seed, and one more is refused" {
  race = long_race(2000, seed: each(0, Int.min_value()))
  expect read(write(race)) == race and read(forged(long_walk(2001))) is none
}

test "a link with a character changed, dropped or added is refused" {
  text = write(won_by_gold())
  for at in 0..=text.size {
    (before, after) = (text[..at], text[min(at + 1, text.size)..])
    for other in ["", "a", "b", "e", "A", "V", "Z", "0", "1", "-", "_", "+", " ", "é"] {
      for damaged in [before + other + after, before + other + text[at..]] {
        expect damaged == text or read(damaged) is none
      }
    }
  }
}

expect read(each("", "hello", "-", "_", "-_", "aa-1_", "é-1_00000000")) is none

test "a link with a true checksum opens just if its next move is allowed" {
  for race in [raced([]), raced([:drive(:rose, 2)]), raced(trading_cars(8)), won_by_gold()] {
    for move in every_move {
      var next = copy race
      is_allowed = next.play(move)
      opened = read(forged(saving.pack(race).moves + [move]))
      expect opened == if is_allowed { some(next) } else { none }
    }
  }
}

test "links that have been sent still open" {
  moves = moves_of("E2 B4 A=B", hotel: :orangery, first: :jade)
  expect read("cbdken-271828_31ff33b5")
    == raced(moves, hotel: :orangery, first: :jade, skill: :manager, seed: 271828)
  expect Hotel.all.map(hotel => hotel.name) == ["meridian", "belvedere", "orangery"]
  expect rivals.map(rival => rival?.name else "friend")
    == ["friend", "bellhop", "concierge", "manager"]
  expect every_move.map(describe).join(" ")
    == "pearl2 pearl1 pearl-1 pearl-2 rose2 rose1 rose-1 rose-2 iris2 iris1 iris-1 iris-2 0>1 "
      + "0=1 0>2 0=2 0>3 0>4 0>5 1>0 1>2 1=2 1>3 1>4 1>5 2>0 2>1 2>3 2>4 2>5 3>0 3>1 3>2 3>4 3=4 "
      + "3>5 3=5 4>0 4>1 4>2 4>3 4>5 4=5 5>0 5>1 5>2 5>3 5>4"
}

fn describe(move: Move) -> Text {
  match move {
    :drive(cable, notches) => "{cable.name}{notches}"
    :transfer(from, to) => "{from}>{to}"
    :reconnect(first, second) => "{first}={second}"
  }
}
