#!/usr/bin/env python3
"""One window saves while another is busy, and the busy one mustn't save over that."""
import sys
import time

sys.dont_write_bytecode = True
from chromium import button, open_browser

MANAGER = "#aadsael-1_db8c07a8"  # The Meridian against the manager, after A>F, F2, B4 and E4.
ORANGERY = "#cbaken-1_35600490"  # A friend's game, after E2, B4 and A=B.

NOTE_TIMES = """{
    const save = Storage.prototype.setItem;
    Storage.prototype.setItem = function (key, text) {
        save.call(this, key, text);
        if (key == 'race') window.savedAt = Date.now();
    };
    addEventListener('click', () => window.clickedAt = Date.now(), true);
}"""


def expect_game(windows, hotel, move_count):
    time.sleep(0.5)
    for window in windows:
        seen = window.run("""[
            document.querySelector('.hotel-name').textContent,
            JSON.parse(localStorage.race).moves.length,
        ]""") + [window.log_size()]
        assert seen == [hotel, move_count, move_count], seen


def press_during_reply(browser, label, slowdown):
    """Returns false if the press came so near the reply's save that the two may fairly clash."""
    with browser.windows(MANAGER, "") as (first, second):
        if label == "Give it up":
            second.run(f"location.hash = '{ORANGERY}'")
        place = second.center(button(label))
        for window in (first, second):
            window.run(NOTE_TIMES)
        first.call("Emulation.setCPUThrottlingRate", rate=slowdown)
        first.click("Drive A to floor 4")
        second.wait_until("JSON.parse(localStorage.race).moves.length >= 5")
        time.sleep(0.45 + 0.03 * slowdown)
        second.click_at(place)
        time.sleep(0.3 * slowdown)
        if abs(first.run("savedAt") - second.run("clickedAt")) < 30:
            return False
        ending = ("The Orangery", 3) if label == "Give it up" else ("The Meridian", 4)
        expect_game((first, second), *ending)
        return True


with open_browser() as browser:
    for label in ("Give it up", "Undo"):
        for slowdown in (1, 6):
            print(f"{label} during the manager's reply, slowed {slowdown} times", flush=True)
            assert any(press_during_reply(browser, label, slowdown) for _ in range(5))
