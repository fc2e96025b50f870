import test_tabs { BrowserTab, css, open_tab, wait }
import ./page_helpers {
  car_floors, card, lit_lamps, mark, mute, open_lesson, open_on_phone, open_saved, places, play_all,
}
import ./words

with test_tabs

const slip: List<Text> = ["That let the win slip.", "Try again"]

fn news(tab: BrowserTab) -> Text { tab.texts(css(".news p")).join(" ") }

fn is_solved(tab: BrowserTab) -> Bool { tab.texts(css(".result h2")) == ["Solved"] }

test "the nine lessons are listed with their lengths" {
  tab = open_tab("/")
  tab.click("Lessons")
  expect tab.texts(css(".lessons li")) == [
    "Down is up Win in 1", "Dead heat Win in 1", "Hold the winch Win in 2", "Two to a car Win in 2",
    "Change gear Win in 2", "Stow away Win in 2", "Cross their cables Win in 3",
    "Make them move Win in 3", "The long way Win in 4",
  ]

  tab.click("Close")
  expect tab.count(css("dialog, .brief")) == 0
}

test "each lesson's hint is its one first move, and hints lead through all nine" {
  set_time_limit(240s)
  tab = open_tab("/")
  mute(tab)
  tab.set_frame_rate(4)
  open_lesson(tab, 1)
  first_moves = [
    "Drive B to the lobby", "Drive B to floor 4", "Drive C to floor 4", "Transfer from B to A",
    "Reconnect A and B", "Transfer from B to E", "Reconnect D and F", "Drive C to floor 5",
    "Transfer from A to B",
  ]

  for index, lesson in Lesson.all {
    expect tab.texts(css(".brief :is(h2, p)")) == [lesson.title, idea(lesson)]
    expect tab.texts(css(".hotel-name")) == [lesson.hotel.title]
    for made in 0..lesson.length {
      expect tab.is_visible("Moves left: {lesson.length - made}") and card(tab) == []
      tab.click("Hint")
      expect news(tab).starts_with("Hint: ")
      expect made > 0 or tab.attribute(css("button.aimed"), "aria-label") == first_moves[index]
      tab.click(css("button.aimed"))
      wait(7s)
    }

    expect is_solved(tab) and tab.is_visible("Back to my game")
    tab.click(if index < 8 { "Next lesson" } else { "All lessons" })
  }

  expect tab.count(css(".lessons li")) == 9
}

test "a lesson has no plan, and its log and Undo go back only to its start" {
  tab = open_saved([:drive(:rose, 2), :drive(:iris, -2)])
  wait(1s)
  expect tab.count(css(".notebook, .route, .logbook")) == 3
  open_lesson(tab, 5)
  wait(1s)
  expect lit_lamps(tab) == (2, 1) and tab.is_visible("Moves left: 2") and tab.is_disabled("Undo")
  expect tab.count(css(".notebook, .route, .logbook")) == 0
  expect news(tab) == "Win in 2 moves, whatever Jade does."

  play_all(tab, ["Reconnect A and B"])
  expect tab.is_visible("Moves left: 1") and tab.is_visible("Moves so far (2)")
  for _ in 0..3 { tab.press("u") }
  wait(1s)
  expect car_floors(tab) == [4.0, 4.0, 8.0, 6.0, 0.0, 4.0] and tab.is_visible("Moves left: 2")
  expect tab.is_disabled("Undo") and tab.count(css(".logbook")) == 0
}

test "a slip is answered before its card shows, and Undo takes back both" {
  tab = open_tab("/")
  mute(tab)
  open_lesson(tab, 5)
  tab.click("Transfer from A to B")
  wait(1s)
  expect tab.is_visible("Jade is thinking…") and card(tab) == []
  wait(3s)
  expect news(tab) == "Jade: A takes the Rose cable, and B takes the Pearl cable."
  expect card(tab) == slip
  expect tab.count(css(".mark, .controls, .draggable, .burst")) == 0 and tab.is_disabled("Hint")

  tab.click("Undo")
  wait(1s)
  expect card(tab) == [] and tab.is_visible("Moves left: 2")
  play_all(tab, ["Reconnect A and B", "Drive A to the roof"])
  expect is_solved(tab) and tab.count(css(".burst.gold")) > 0
}

test "Jade wins at once after a slip if it can, and doesn't reply to one that ends the game" {
  set_time_limit(120s)
  tab = open_tab("/")
  mute(tab)
  for (number, button, last_news, move_count) in [
    (2, "Drive A to floor 1", "Jade: E climbs to the roof", 2),
    (7, "Drive B to floor 4", "Jade: D climbs to the roof", 2),
    (7, "Drive C to the lobby", "Gold: C sinks to the lobby", 1),
  ] {
    open_lesson(tab, number)
    start = car_floors(tab)
    play_all(tab, [button])
    expect news(tab).starts_with(last_news) and tab.is_visible("Moves so far ({move_count})")
    expect card(tab) == slip and tab.is_visible("Jade wins")
    tab.click("Try again")
    expect car_floors(tab) == start and card(tab) == [] and tab.is_disabled("Undo")
  }
}

test "Undo in the long way gives back just the last move, and the win then earns a tick" {
  tab = open_tab("/")
  mute(tab)
  open_lesson(tab, 9)
  play_all(tab, ["Transfer from A to B", "Drive B to floor 6"])
  expect card(tab) == slip
    and news(tab) == "Jade: B takes the Iris cable, and C takes the Pearl cable."
  tab.click("Undo")
  wait(1s)
  expect tab.is_visible("Moves left: 3")
  play_all(tab, ["Drive B to floor 5"])
  expect card(tab) == [] and tab.is_visible("Moves left: 2")
  play_all(tab, ["Drive B to floor 6", "Drive B to the roof"])
  expect card(tab)
    == ["Solved", "3 to 1, with a tick", lesson.why_it_worked(:the_long_way), "All lessons"]
}

test "a lesson's marks take two taps, and its cars can be dragged" {
  tab = open_on_phone()
  open_lesson(tab, 3)
  tab.tap(mark("Drive C to floor 2"))
  tab.tap(mark("Drive C to floor 4"))
  expect news(tab) == "If you do: C climbs to floor 4, and D sinks to floor 6."
  expect places(tab, ".phantom") == ["C4", "D6"] and tab.is_visible("Moves left: 2")
  tab.tap(mark("Drive C to floor 4"))
  wait(4s)
  tab.finger_down(css("#car-2"), 10.0, 15.0)
  tab.finger_move(css("#car-2"), 10.0, -110.0)
  tab.finger_up()
  wait(3s)
  expect is_solved(tab)
}

test "opening a lesson, or leaving it, scrolls back up to the hotel and the brief" {
  (width, height) = each((375, 553), (667, 375))
  tab = open_tab("/")
  tab.resize(width, height)
  tab.click("Lessons")
  tab.click(css("#lesson-9"))
  wait(1s)
  expect tab.is_focused(css(".brief h2")) and tab.bounding_box(css("h1")).y >= 0.0
  expect tab.bounding_box(css(".brief")).y >= tab.bounding_box(css(".panel")).y
  expect not tab.overflows_horizontally(css(".panel"))

  tab.scroll_by(css(".brief"), 0.0, 60.0)
  tab.click("Back to my game")
  wait(1s)
  expect tab.bounding_box(css("h1")).y >= 0.0
  expect tab.bounding_box(css(".scores")).y >= tab.bounding_box(css(".panel")).y
}

test "on an upright phone, each lesson's hotel and previews are in sight without scrolling" {
  set_time_limit(240s)
  tab = open_on_phone()
  (width, height) = each((375, 667), (320, 568))
  tab.resize(width, height)
  for lesson in Lesson.all {
    open_lesson(tab, lesson.number())
    game = lesson.start()
    longest = game.moves().max_by(move => words.outcome(game, move).size) else panic("no moves")
    tab.tap(mark(words.command(game, longest)))
    expect lesson != :down_is_up or news(tab).starts_with("If you do: B sinks to the lobby")
    expect tab.bounding_box(css("h1")).y >= 0.0
    for part in [".board", ".news .preview", ".brief header"] {
      box = tab.bounding_box(css(part))
      expect box.y >= 0.0 and box.y + box.height <= F64(height)
    }
  }
}
