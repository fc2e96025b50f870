import ./helpers { is_won_in_time, race_to }
import ./notation { code_of, move_from }
import ./race { Race }

// Makes these moves, whichever crew they belong to.
fn tried(lesson: Lesson, codes: Str) -> Attempt {
  var attempt = Attempt(lesson)
  for code in codes.split(' ') { expect attempt.play(move_from(attempt.game(), code)) }
  attempt
}

fn reply_of(attempt: Attempt) -> Text? {
  attempt.reply().map(move => code_of(attempt.game(), move))
}

fn keeping_moves(attempt: Attempt) -> List<Text> {
  attempt.moves()
    .filter(move => forces_win(attempt.game().after(move), attempt.moves_left() - 1))
    .map(move => code_of(attempt.game(), move))
    .sorted()
}

test "in the long way, B6 comes too soon, and after B5 every reply leaves a win" {
  expect reply_of(tried(:the_long_way, "A>B A=B B6")) == "B=C"
  expect tried(:the_long_way, "A>B A=B B6 B=C").verdict() == :slipped

  before = tried(:the_long_way, "A>B A=B B5")
  expect before.moves().size == 9
  for move in before.moves() {
    code = code_of(before.game(), move)
    keeping: List<Text> = match code {
      "E2" => ["B6"]
      "D5" | "E>A" => ["B7"]
      else => ["B6", "B7"]
    }

    expect keeping_moves(tried(:the_long_way, "A>B A=B B5 {code}")) == keeping
  }
}

test "a star needs a win with no hint and no Undo, and a refused one of either is free" {
  var attempt = Attempt(:down_is_up)
  attempt.undo()
  expect attempt.award() is none and attempt.play(move_from(attempt.game(), "BL"))
  expect attempt.take_hint() is none and attempt.award() == :star
  attempt.undo()
  expect attempt.play(move_from(attempt.game(), "BL")) and attempt.award() == :tick

  attempt = Attempt(:down_is_up)
  hint = attempt.take_hint() else panic("there's no hint")
  expect attempt.play(hint) and attempt.award() == :tick
}

fn raced_on(race: Race, move: Move) -> Race {
  var next = copy race
  expect next.play(move)
  next
}

// How well Jade has done by a reply: 0 if Gold needs no more moves, and most if Jade has won.
fn delay_of(race: Race, moves_left: Int) -> Int {
  if race.game().winner() == :jade { return moves_left + 2 }
  var delay = 0
  while delay <= moves_left and not is_won_in_time(race, delay) { delay += 1 }
  delay
}

// Tries each of Gold's moves, beside a race that has the lesson's hidden past too.
fn expect_every_line(attempt: Attempt, race: Race, moves_left: Int) {
  expect attempt.moves() == race.moves() and attempt.moves_left() == moves_left
  var hinted = copy attempt
  hint = hinted.take_hint() else panic("there's no hint")
  expect is_won_in_time(raced_on(race, hint), moves_left - 1)

  for move in race.moves() {
    var later = copy attempt, model = raced_on(race, move)
    expect later.play(move) and not model.is_drawn()
    keeps_win = is_won_in_time(model, moves_left - 1)
    expect (later.reply() is none) == model.is_over()
    if later.reply() is some(reply) {
      expect later.verdict() is none and later.play(reply)
      best = model.moves().map(other => delay_of(raced_on(model, other), moves_left - 1)).max()
      model = raced_on(model, reply)
      expect delay_of(model, moves_left - 1) == best and not model.is_drawn()
    }

    expect later.game() == model.game() and (later.verdict() == :slipped) == not keeps_win
    expect (later.verdict() == :solved) == (model.game().winner() == :gold)
    if later.verdict() is none {
      expect_every_line(later, model, moves_left - 1)
    } else {
      expect later.moves() == [] and later.reply() is none
    }

    later.undo()
    expect later == Attempt { ..attempt, is_helped: true }
  }
}

test "every line that can be played in a lesson agrees with the slow model, and none is drawn" {
  set_time_limit(120s)
  lesson = each(Lesson.all)
  expect_every_line(Attempt(lesson), race_to(lesson), lesson.length)
}
