import test_tabs { BrowserTab, css, open_tab, wait }
import ./helpers { long_race }
import ./page_helpers {
  copy_from, link_to, make_move, open_lesson, open_saved, open_with_friend, saved_race,
  without_origin,
}
import ./saving { pack }
import ./words

with test_tabs

fn saved_link(tab: BrowserTab) -> Text { link_to(saving.unpack(saved_race(tab))) }

test "Copy link copies the page's address with the game, and leaves the address bar alone" {
  tab = open_with_friend()
  make_move(tab, "Drive B to floor 4")
  expect not tab.is_visible("Link copied.")
  expect copy_from(tab) == saved_link(tab) and tab.address() == "/"
  tab.visit("/?from=mail#")
  expect copy_from(tab) == saved_link(tab).replace("#", "?from=mail#")
}

test "\"Link copied.\" outlasts the page's reply, but not a person's change in any tab" {
  (tab, other) = (open_saved([]), open_tab("/"))
  tab.click("Drive A to floor 5")
  _ = copy_from(tab)
  wait(4s)
  expect tab.is_visible("Moves so far (2)") and tab.is_visible("Link copied.")
  [tab, other][each(0, 1)].click(each("Undo", "Drive B to floor 4"))
  expect not tab.is_visible("Link copied.")
}

type RefusingCopier {}

RefusingCopier is Copier {
  fn put(self, _text: Str) -> Copier.put { :refused }
}

test "a link that the browser won't copy is shown" with Copier = RefusingCopier {} {
  tab = open_saved([])
  tab.resize(320, 568)
  tab.click("Drive A to floor 5")
  address = saved_link(tab)
  tab.click("Copy link")
  wait(4s)
  expect without_origin(tab.value("Link to this game")) == address
  expect tab.is_focused("Link to this game") and not tab.is_visible("Link copied.")
  expect not tab.overflows_horizontally(css(".panel, .sharing, textarea"))
  tab.click("Undo")
  expect not tab.is_visible("Link to this game")
}

test "a lesson has no Copy link" {
  tab = open_tab("/")
  _ = copy_from(tab)
  open_lesson(tab, 1)
  expect not tab.is_visible("Copy link") and not tab.is_visible("Link copied.")
  tab.click("Back to my game")
  expect tab.is_visible("Copy link") and not tab.is_visible("Link copied.")
}

test "a game can be copied up to 2,000 moves, and a longer one is still saved" {
  set_time_limit(240s)
  race = long_race(2001)
  tab = open_saved(pack(race).moves[..2000], skill: none)
  tab.set_frame_rate(4)
  address = copy_from(tab)
  expect open_tab(address, browser: "fresh").is_visible("Moves so far (2000)")

  make_move(tab, words.command(race.history.positions[2000], race.history.moves[2000]))
  tab.set_clipboard("milk")
  tab.click("Copy link")
  expect tab.texts(css(".sharing [role=status]")) == ["This game is too long for a link."]
  expect tab.copied() == "milk" and not tab.is_visible("Link to this game")
  tab.reload()
  expect tab.is_visible("Moves so far (2001)")
  tab.click("Copy link")
  tab.click("Undo")
  expect not tab.is_visible("This game is too long for a link.") and copy_from(tab) == address
}
