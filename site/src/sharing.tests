import test_tabs { BrowserTab, css, open_tab, wait }
import ./page_helpers { make_move, open_lesson, open_saved, open_with_friend, saved_race }
import ./saving

with test_tabs

// Presses "Copy link", and gives the link's path, query and fragment.
fn copy_from(tab: BrowserTab) -> Text {
  tab.click("Copy link")
  expect tab.is_visible("Link copied.")
  without_origin(tab.copied() else "")
}

fn without_origin(address: Str) -> Text {
  expect address.starts_with("http")
  "/" + ((address.cut_text("://").1 else "").cut('/').1 else "")
}

fn saved_link(tab: BrowserTab) -> Text { "/#" + link.write(saving.unpack(saved_race(tab))) }

test "Copy link copies the page's address with the game, and leaves the address bar alone" {
  tab = open_with_friend()
  make_move(tab, "Drive B to floor 4")
  expect not tab.is_visible("Link copied.")
  expect copy_from(tab) == saved_link(tab) and tab.address() == "/"
  tab.visit("/?from=mail#")
  expect copy_from(tab) == saved_link(tab).replace("#", "?from=mail#")
}

test "\"Link copied.\" outlasts the page's reply, but not a person's change in any tab" {
  (tab, other) = (open_saved([]), open_tab("/"))
  tab.click("Drive A to floor 5")
  _ = copy_from(tab)
  wait(4s)
  expect tab.is_visible("Moves so far (2)") and tab.is_visible("Link copied.")
  [tab, other][each(0, 1)].click(each("Undo", "Drive B to floor 4"))
  expect not tab.is_visible("Link copied.")
}

type RefusingCopier {}

RefusingCopier is Copier {
  fn put(self, _text: Str) -> Copier.put { :refused }
}

test "a link that the browser won't copy is shown" with Copier = RefusingCopier {} {
  tab = open_saved([])
  tab.resize(320, 568)
  tab.click("Drive A to floor 5")
  address = saved_link(tab)
  tab.click("Copy link")
  wait(4s)
  expect without_origin(tab.value("Link to this game")) == address
  expect tab.is_focused("Link to this game") and not tab.is_visible("Link copied.")
  expect not tab.overflows_horizontally(css(".sharing, textarea"))
  tab.click("Undo")
  expect not tab.is_visible("Link to this game")
}

test "a lesson has no Copy link" {
  tab = open_tab("/")
  _ = copy_from(tab)
  open_lesson(tab, 1)
  expect not tab.is_visible("Copy link") and not tab.is_visible("Link copied.")
  tab.click("Back to my game")
  expect tab.is_visible("Copy link") and not tab.is_visible("Link copied.")
}
