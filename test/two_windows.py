#!/usr/bin/env python3
"""One window saves while another is busy, and the busy one mustn't save over that."""
import sys
import time

sys.dont_write_bytecode = True
from chromium import button, open_browser

MANAGER = "#aadsael-1_db8c07a8"  # The Meridian against the manager, after A>F, F2, B4 and E4.
ORANGERY = "#cbaken-1_35600490"  # A friend's game, after E2, B4 and A=B.

NOTE_TIMES = """{
    const save = Storage.prototype.setItem;
    Storage.prototype.setItem = function (key, text) {
        save.call(this, key, text);
        if (key == 'race') window.savedAt = Date.now();
    };
    addEventListener('click', () => window.clickedAt = Date.now(), true);
}"""


def expect_game(windows, hotel, move_count):
    time.sleep(0.5)
    for window in windows:
        seen = window.run("""[
            document.querySelector('.hotel-name').textContent,
            JSON.parse(localStorage.race).moves.length,
        ]""") + [window.log_size()]
        assert seen == [hotel, move_count, move_count], seen


def press_during_reply(browser, label, slowdown):
    """Returns false if the press came so near the reply's save that the two may fairly clash."""
    with browser.windows(MANAGER, "") as (first, second):
        if label == "Give it up":
            second.run(f"location.hash = '{ORANGERY}'")
        place = second.center(button(label))
        for window in (first, second):
            window.run(NOTE_TIMES)
        first.call("Emulation.setCPUThrottlingRate", rate=slowdown)
        first.click("Drive A to floor 4")
        second.wait_until("JSON.parse(localStorage.race).moves.length >= 5")
        time.sleep(0.45 + 0.03 * slowdown)
        second.click_at(place)
        time.sleep(0.3 * slowdown)
        if abs(first.run("savedAt") - second.run("clickedAt")) < 30:
            return False
        ending = ("The Orangery", 3) if label == "Give it up" else ("The Meridian", 4)
        expect_game((first, second), *ending)
        return True


def press(label):
    return f"{button(label)}.click()"


# Each way of saving a game: where the window starts, what it presses first, and its last step.
CHANGES = {
    "a move": (MANAGER, [], press("Drive A to floor 4")),
    "Undo": (MANAGER, [], press("Undo")),
    "a new game": ("", ["New game"], press("Start")),
    "a game that's given up": (MANAGER, ["New game", "Start"], press("Give it up")),
    "a link": ("", [], f"location.hash = '{MANAGER}'"),
}


def change_game_while_busy(browser, change, moment):
    fragment, labels, last_step = CHANGES[change]
    with browser.windows(fragment, "") as (first, second):
        for label in labels:
            first.click(label)
        time.sleep(0.2)
        with first.busy(**{moment: last_step}):
            # The game isn't the first thing that the busy window has to hear of.
            second.click("Bell")
            second.run(f"location.hash = '{ORANGERY}'")
            second.wait_until(f"location.hash == '' || {button('Give it up')}")
            second.run(f"{button('Give it up')}?.click()")
            second.wait_until("localStorage.race?.includes('orangery')")
        expect_game((first, second), "The Orangery", 3)


def win_lesson_while_busy(browser, moment):
    with browser.windows("", "") as (first, second):
        for number, window in enumerate((first, second), 1):
            window.click("Lessons")
            window.click_at(window.center(f"document.querySelector('#lesson-{number}')"))
            window.wait_until("document.querySelector('.brief')")
        with first.busy(**{moment: press("Drive B to the lobby")}):
            # The star isn't the first thing that the busy window has to hear of.
            second.click("Bell")
            second.click("Drive B to floor 4")
            second.wait_until("localStorage.lessons?.includes('dead_heat')")
        first.wait_until("localStorage.lessons?.includes('down_is_up')")
        time.sleep(0.5)
        for window in (first, second):
            saved = window.run("JSON.parse(localStorage.lessons).best")
            assert sorted(saved) == [["dead_heat", "star"], ["down_is_up", "star"]], saved


def press_several_after_a_think(browser):
    with browser.windows(ORANGERY) as (window,):
        presses = [press("Drive A to the roof")] * 2 + [press("Undo")] * 2
        with window.busy(after="; ".join(presses)):
            pass
        expect_game((window,), "The Orangery", 2)


with open_browser() as browser:
    print("presses that have waited keep their order, and a move is made once", flush=True)
    press_several_after_a_think(browser)
    for moment in ("before", "after"):
        for change in CHANGES:
            print(f"{change}, just {moment} a long think", flush=True)
            change_game_while_busy(browser, change, moment)
        print(f"a star, just {moment} a long think", flush=True)
        win_lesson_while_busy(browser, moment)
    for label in ("Give it up", "Undo"):
        for slowdown in (1, 6):
            print(f"{label} during the manager's reply, slowed {slowdown} times", flush=True)
            assert any(press_during_reply(browser, label, slowdown) for _ in range(5))
