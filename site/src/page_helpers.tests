// Helps page tests to make moves, and to read the picture back in floors and shafts.
import json
import test_tabs { BrowserTab, css, open_blank_tab, open_tab, wait }
import ./game { Move }
import ./hotel { Hotel }
import ./link
import ./opponent { Skill }
import ./race { Race, Setup }
import ./saving { SavedRace }

// Opens the page on a game that has had these moves.
pub fn open_saved(
  moves: [Move],
  skill: Skill? = :concierge,
  seed: Int = 1,
  hotel: Hotel = :meridian,
) -> BrowserTab {
  tab = open_tab("/")
  reload_with(tab, SavedRace { setup: Setup { hotel, skill }, seed, moves })
  tab
}

// Opens the page on a touch screen of 390 by 844.
pub fn open_on_phone() -> BrowserTab {
  tab = open_blank_tab()
  tab.add_touch_screen()
  tab.resize(390, 844)
  tab.visit("/")
  tab
}

pub fn reload_with(tab: BrowserTab, saved: SavedRace) {
  tab.store(:local, "race", json.encode(saved), is_heard: false)
  tab.reload()
}

pub fn saved_race(tab: BrowserTab) -> SavedRace {
  json.try_decode<SavedRace>(tab.stored(:local, "race") else "") else panic("no race is saved")
}

pub fn link_to(race: Race) -> Text { "/#" + link.write(race) }

// Presses "Copy link", and gives the link's path, query and fragment.
pub fn copy_from(tab: BrowserTab) -> Text {
  tab.click("Copy link")
  expect tab.is_visible("Link copied.")
  without_origin(tab.copied() else "")
}

pub fn without_origin(address: Str) -> Text {
  expect address.starts_with("http")
  "/" + ((address.cut_text("://").1 else "").cut('/').1 else "")
}

// The simulated browser has no sound, so a test that rings the bell has to move to Chromium, which
// is much slower. This switches the bell off in all of the browser's tabs.
pub fn mute(tab: BrowserTab) { tab.click("Bell") }

// Starts a new game, after picking these choices in its dialog.
pub fn start_game(tab: BrowserTab, choices: [Str]) {
  tab.click("New game")
  for choice in choices { tab.click(choice) }
  tab.click("Start")
}

pub fn open_with_friend() -> BrowserTab {
  tab = open_tab("/")
  start_game(tab, ["A friend"])
  tab
}

// Presses a move's button, and waits until everything has come to rest.
pub fn make_move(tab: BrowserTab, button: Str) {
  tab.click(button)
  wait(1700ms)
}

pub fn play_and_wait_for_reply(tab: BrowserTab, button: Str) {
  tab.click(button)
  wait(4s)
}

fn number(text: Str) -> F64 { text.to_float() else panic("{text} isn't a number") }

// Reads a transform of the form "translate(X Y)".
fn translation(transform: Str) -> (F64, F64) {
  (x, y) = transform.replace("translate(", "").replace(")", "").cut(' ')
  (number(x), number(y else ""))
}

fn floor_at(y: F64) -> F64 { (712.0 - y) / 60.0 }

pub fn car_floors(tab: BrowserTab) -> List<F64> {
  List.filled_by(
    6,
    car => floor_at(translation(tab.attribute(css("#car-{car}"), "transform") else "").1),
  )
}

fn cable_corners(tab: BrowserTab, cable: Str) -> List<(F64, F64)> {
  points = tab.attribute(css(".rope.{cable} .strand"), "points") else ""
  points.split(' ').list().map(point => translation(point.replace(",", " ")))
}

// How much of a cable runs up and down.
pub fn hanging_length(tab: BrowserTab, cable: Str) -> F64 {
  corners = cable_corners(tab, cable)
  var length = 0.0
  for index in 1..corners.size { length += (corners[index].1 - corners[index - 1].1).abs() }
  length
}

// The shafts that a cable's ends hang in, such as "AF".
pub fn cable_ends(tab: BrowserTab, cable: Str) -> Text {
  corners = cable_corners(tab, cable)
  shaft_at(corners[0].0) + shaft_at(corners[corners.size - 1].0)
}

fn shaft_at(x: F64) -> Text {
  shafts = [("A", 74.0), ("B", 162.0), ("C", 250.0), ("D", 530.0), ("E", 618.0), ("F", 706.0)]
  shafts.first_where(shaft => (shaft.1 - x).abs() < 30.0)?.0 else "-"
}

// The shaft and floor of each sibling that matches, or of a part of it, such as "B4". The atrium's
// shaft is "-".
pub fn places(tab: BrowserTab, selector: Str, part: Str = "") -> List<Text> {
  List.filled_by(tab.count(css(selector)), index => {
    target = css(":nth-child({index + 1} of {selector}) {part}")
    (x, y) = translation(tab.attribute(target, "transform") else "")
    "{shaft_at(x)}{floor_at(y).floor().to_fixed(0)}"
  })
}

pub fn guest_places(tab: BrowserTab, crew: Str) -> List<Text> { places(tab, ".guest.{crew}") }

// A move's mark in the picture.
pub fn mark(move: Str) -> Text { css("[data-move='{move}']") }

pub fn open_lesson(tab: BrowserTab, number: Int) {
  tab.press("l")
  tab.click(css("#lesson-{number}"))
}

// How many lamps are lit in Gold's score, and in Jade's.
pub fn lit_lamps(tab: BrowserTab) -> (Int, Int) {
  (tab.count(css(".gold .lit")), tab.count(css(".jade .lit")))
}

pub fn notices(tab: BrowserTab) -> List<Text> { tab.texts(css(".panel [role=alert]")) }

pub fn is_asking(tab: BrowserTab) -> Bool { tab.is_visible("Give up this game?") }

pub fn card(tab: BrowserTab) -> List<Text> { tab.texts(css(".result :is(h2, p, button)")) }

// Makes each of these moves by its button, and waits for any reply.
pub fn play_all(tab: BrowserTab, buttons: [Str]) {
  for button in buttons { play_and_wait_for_reply(tab, button) }
}
