#!/usr/bin/env python3
"""A drag ends once the mouse moves with no button down, though its release was never reported."""
import contextlib
import itertools
import sys
import time

sys.dont_write_bytecode = True
from chromium import open_browser

# Where each car is, and how many marks and previews there are.
PICTURE = """[
    [0, 1, 2, 3, 4, 5].map(car => document.querySelector('#car-' + car).getAttribute('transform')),
    document.querySelectorAll('.mark').length,
    document.querySelectorAll('.phantom').length,
]"""


@contextlib.contextmanager
def game_with_friend(browser):
    with browser.windows("") as (window,):
        window.click("New game")
        window.click_at(window.center("""[...document.querySelectorAll('label')]
            .find(it => it.textContent.startsWith('A friend'))"""))
        window.click("Start")
        window.wait_until("localStorage.race")
        time.sleep(0.6)
        yield window


def above(window, car, floors):
    """The point that's this many floors above a car."""
    point = window.center(f"document.querySelector('#car-{car}')")
    scale = window.run("document.querySelector('.board').getScreenCTM().a")
    return {**point, "y": point["y"] - 60 * floors * scale}


def expect_no_drag(window, opening):
    # It's an empty part of the hotel, where the pointer previews nothing.
    sky = window.run("""{
        const box = document.querySelector('.board').getBoundingClientRect();
        ({x: box.x + 5, y: box.y + 5})
    }""")
    window.wait_until(f"document.querySelectorAll('.mark').length == {opening[1]}")
    assert window.run(PICTURE)[:2] == opening[:2]
    window.click_at(sky)
    time.sleep(0.2)
    assert window.log_size() == 0 and window.run(PICTURE) == opening


with open_browser() as browser, game_with_friend(browser) as window:
    opening = window.run(PICTURE)
    beside_the_hotel = window.center("document.querySelector('.news')")
    margin = {"x": 1, "y": 1}
    for car, floors in ((0, 1), (1, 4), (2, -2), (5, -1)):
        start, stop = above(window, car, 0), above(window, car, floors)
        for is_pulled, bare_point in itertools.product((False, True), (stop, beside_the_hotel, margin)):
            print(f"car {car}, pulled: {is_pulled}, then to {bare_point}", flush=True)
            window.mouse("Pressed", start, buttons=1)
            if is_pulled:
                window.mouse("Moved", stop, buttons=1)
                window.wait_until("document.querySelector('.phantom')")
            window.wait_until("!document.querySelector('.mark')")
            window.mouse("Moved", bare_point)
            expect_no_drag(window, opening)

    print("a drag with the button down still drives, even by way of the panel", flush=True)
    start, stop = above(window, 0, 0), above(window, 0, 1)
    window.mouse("Pressed", start, buttons=1)
    for point in (beside_the_hotel, stop):
        window.mouse("Moved", point, buttons=1)
    window.mouse("Released", stop)
    window.wait_until("document.querySelector('.logbook')?.textContent.includes('A climbs to floor 5')")
