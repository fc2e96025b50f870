import ./lesson { Lesson }
import ./notation { code_of, move_from }

fn reply_to(lesson: Lesson, code: Str) -> Text {
  game = lesson.start().after(move_from(lesson.start(), code))
  code_of(game, best_defense(game, lesson.length - 1))
}

test "Jade wins if it can, or else stops the win, or else puts it off" {
  expect reply_to(:dead_heat, "A1") == "ER" and reply_to(:cross_their_cables, "B4") == "DR"
  expect reply_to(:change_gear, "A>B") == "A=B"
  expect reply_to(:the_long_way, "A>B") == "A=B"
  expect reply_to(:make_them_move, "C5") == "D5"
}
