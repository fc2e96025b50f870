import test_tabs
import ./helpers { neck_and_neck }
import ./page_helpers { open_saved, saved_race }

with test_tabs

test "N and then Enter doesn't throw away a game" {
  tab = open_saved(neck_and_neck()[..12])
  tab.press("n")
  tab.press("enter")
  expect saved_race(tab).moves.size == 12
  expect tab.is_visible("Give up this game?") and tab.is_focused("Keep playing")
}
