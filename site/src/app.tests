import test_tabs { css, open_tab }
import ./drawing { cable_ends, car_floors, guest_places }

with test_tabs

test "the hotel is drawn as the game begins" {
  tab = open_tab("/")
  expect car_floors(tab) == [4.0, 0.0, 8.0, 8.0, 0.0, 4.0]
  expect ["pearl", "rose", "iris"].map(cable => cable_ends(tab, cable)) == ["AF", "BD", "CE"]
  expect tab.texts(css(".ratio")) == ["Pearl 1:1", "Rose 2:1", "Iris 1:2"]
  expect guest_places(tab, "gold") == ["A4", "B0", "-0", "-0", "-0"]
  expect guest_places(tab, "jade") == ["F4", "E0", "-0", "-0", "-0"]
  expect tab.count(css(".skybridge")) == 3
}
