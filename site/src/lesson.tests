import ./forcing { forces_win, winning_move }
import ./helpers { is_won_in_time, race_to }

test "each lesson can be won in its number of moves, and can't be forced in fewer" {
  set_time_limit(120s)
  lesson = each(Lesson.all)
  race = race_to(lesson)
  expect race.game() == lesson.start() and race.game().turn == :gold
  expect is_won_in_time(race, lesson.length) and not is_won_in_time(race, lesson.length - 1)
}

test "just one first move keeps each lesson's win" {
  answers = ["BL", "B4", "C4", "B>A", "A=B", "B>E", "D=F", "C5", "A>B"]
  for index, lesson in Lesson.all {
    game = lesson.start()
    answer = move_from(game, answers[index])
    expect game.moves().filter(move => forces_win(game.after(move), lesson.length - 1)) == [answer]
    expect winning_move(game, lesson.length) == answer
  }
}
