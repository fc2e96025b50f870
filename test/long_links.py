#!/usr/bin/env python3
"""A link that's too long is refused within a second, up to the longest that Chromium takes."""
import sys

sys.dont_write_bytecode = True
from chromium import open_browser

ORANGERY = "#cbaken-1_35600490"

# It gives the milliseconds from when the browser has taken the address until the page has drawn.
PASTE = """new Promise(done => {
    location.hash = 'a'.repeat(%d) + '-1_00000000';
    const start = performance.now();
    const look = () => location.hash == '' ? done(performance.now() - start) : requestAnimationFrame(look);
    look();
})"""

with open_browser() as browser:
    for size in (2004, 100_000, 2_000_000):
        with browser.windows(ORANGERY) as (window,):
            time_taken = window.run(PASTE % size)
            print(f"{size} letters took {time_taken:.0f} ms", flush=True)
            assert time_taken < 1000
            assert window.run("document.querySelector('.alert').textContent") == "That link couldn't be opened."
            assert window.log_size() == 3
