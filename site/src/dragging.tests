import test_tabs { BrowserTab, css, open_tab, wait }
import ./page_helpers { car_floors, make_move, mark, open_with_friend, places }

with test_tabs

const start = [4.0, 0.0, 8.0, 8.0, 0.0, 4.0]

// Points at a car's place in the picture, which may be between floors.
fn point_at(tab: BrowserTab, car: Car, floor: F64) {
  tab.point_at(css(".board"), layout.shaft_x(car), 690.0 - 60.0 * floor)
}

fn drag(tab: BrowserTab, car: Car, from: F64, to: F64) {
  point_at(tab, car, from)
  tab.pointer_down()
  point_at(tab, car, to)
}

test "the counterweight follows a dragged car, and letting go drives to the nearest stop" {
  tab = open_with_friend()

  // The picture is drawn smaller than its viewBox, so a mistake in scaling would show.
  tab.resize(600, 900)
  expect tab.bounding_box(css(".board")).width < 600.0
  drag(tab, 1, 0.0, 3.4)
  expect (car_floors(tab)[1] - 3.4).abs() < 0.05 and (car_floors(tab)[3] - 6.3).abs() < 0.05
  expect places(tab, ".phantom") == ["B4", "D6"]
  tab.pointer_up()
  wait(2s)
  expect car_floors(tab) == [4.0, 4.0, 8.0, 6.0, 0.0, 4.0] and tab.is_visible("Jade's turn")
}

test "a car can't be dragged out of its shaft, or further than one drive" {
  tab = open_with_friend()
  drag(tab, 2, 8.0, 10.0)
  expect car_floors(tab) == start
  point_at(tab, 2, 1.0)
  expect car_floors(tab) == [4.0, 0.0, 6.0, 8.0, 4.0, 4.0]
}

test "pulling the rival's car down drives yours up" {
  tab = open_with_friend()
  drag(tab, 5, 4.0, 3.0)
  tab.pointer_up()
  wait(2s)
  expect car_floors(tab) == [5.0, 0.0, 8.0, 8.0, 0.0, 3.0]
}

test "a short drag, or one that Escape cancels, isn't a move" {
  tab = open_tab("/")
  drag(tab, 0, 4.0, 4.3)
  tab.pointer_up()
  wait(1s)
  drag(tab, 0, 4.0, 6.0)
  tab.press("escape")
  tab.pointer_up()
  wait(1s)
  expect car_floors(tab) == start and tab.is_disabled("Undo")
}

test "a car on the rival's winch doesn't budge" {
  tab = open_with_friend()
  make_move(tab, "Drive A to floor 5")
  drag(tab, 5, 3.0, 5.0)
  tab.pointer_up()
  wait(1s)
  expect car_floors(tab)[5] == 3.0 and tab.is_visible("Jade's turn")
}

test "Undo in the middle of a drag lets go of the car" {
  tab = open_with_friend()
  make_move(tab, "Drive A to floor 5")
  drag(tab, 4, 0.0, 2.0)
  tab.press("u")
  wait(1s)
  point_at(tab, 4, 4.0)
  tab.pointer_up()
  wait(1s)
  expect car_floors(tab) == start and tab.is_visible("Gold's turn")
}

test "a finger can drag a car, and a touch that's cut off puts it back" {
  tab = open_with_friend()
  tab.finger_down(css("#car-0"), 10.0, 20.0)
  tab.finger_move(css("#car-0"), 10.0, -60.0)
  expect car_floors(tab)[0] > 5.0
  tab.cancel_touch()
  wait(1s)
  expect car_floors(tab) == start and tab.is_disabled("Undo")
}

test "opening a dialog in the middle of a drag lets go of the car" {
  tab = open_with_friend()
  drag(tab, 1, 0.0, 4.0)
  tab.press("n")
  tab.pointer_up()
  tab.click("Cancel")
  wait(2s)
  expect car_floors(tab) == start and tab.count(css(".mark")) == 9
}

test "taking hold of a car drops a tap's preview" {
  tab = open_with_friend()
  tab.tap(mark("Drive B to floor 4"))
  expect places(tab, ".phantom") == ["B4", "D6"]
  tab.finger_down(css("#car-0"), 10.0, 20.0)
  expect places(tab, ".phantom") == []
}
