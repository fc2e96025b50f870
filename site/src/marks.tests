import test_tabs { css, open_tab, wait }
import ./page_helpers { cable_ends, car_floors, guest_places, mark, open_with_friend, places }

with test_tabs

test "pointing at a stop shows where both cars would go, and moves nothing" {
  tab = open_tab("/")
  tab.hover(mark("Drive B to floor 4"))
  expect places(tab, ".phantom") == ["B4", "D6"]
  expect tab.texts(css(".news p")) == ["If you do: B climbs to floor 4, and D sinks to floor 6."]
  expect car_floors(tab) == [4.0, 0.0, 8.0, 8.0, 0.0, 4.0]
  tab.hover(css("h1"))
  expect tab.count(css(".phantom")) == 0
}

test "a button that has the focus shows its move too" {
  tab = open_tab("/")
  tab.focus("Drive C to floor 7")
  expect places(tab, ".phantom") == ["C7", "E2"]
}

test "each kind of move can be made in the picture" {
  tab = open_with_friend()
  for move in ["Drive B to floor 4", "Transfer from F to A", "Reconnect A and B"] {
    tab.click(mark(move))
    wait(2s)
  }

  expect car_floors(tab)[1] == 4.0 and guest_places(tab, "jade")[0] == "A4"
  expect cable_ends(tab, "rose") == "AD"
}

test "the picture has a mark for every button, and each stop is at its own floor" {
  tab = open_tab("/")
  expect tab.count(css(".mark")) == 9 and tab.count(css(".controls button")) == 9
  expect places(tab, ".mark:has(.landing)", part: ".landing")
    == ["A6", "A5", "A3", "A2", "B4", "B2", "C7", "C6"]
}

test "a preview doesn't come back after its move has been made" {
  tab = open_tab("/")
  tab.click(mark("Drive B to floor 2"))
  wait(4s)
  expect tab.is_visible("Drive B to floor 4") and tab.count(css(".phantom")) == 0
}
