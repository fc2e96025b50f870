"""Drives the built site in Chromium, in real time, with each window in a process of its own.

Page tests take one step at a time on a clock that stands still, so they can't have one window act
while another is busy, or lose a mouse's release.
"""
import contextlib
import functools
import http.server
import itertools
import json
import os
import shutil
import subprocess
import sys
import tempfile
import threading
import time


# A request for /hold isn't answered until the script has come to this barrier twice.
HOLD = threading.Barrier(2, timeout=60)


class Handler(http.server.SimpleHTTPRequestHandler):
    def do_GET(self):
        if self.path == "/hold":
            HOLD.wait()
            HOLD.wait()
        super().do_GET()

    def log_message(self, *_):
        pass


@contextlib.contextmanager
def open_browser():
    program = os.environ.get("CHROME_PATH") or shutil.which("chromium")
    if not program:
        with open(os.environ["SKIP_FILE"], "w") as reason:
            reason.write("Chromium wasn't found.")
        sys.exit(0)

    handler = functools.partial(Handler, directory=os.environ["SITE"])
    server = http.server.ThreadingHTTPServer(("127.0.0.1", 0), handler)
    threading.Thread(target=server.serve_forever, daemon=True).start()
    with tempfile.TemporaryDirectory(ignore_cleanup_errors=True) as profile:
        # The DevTools protocol runs over descriptors 3 and 4.
        process = subprocess.Popen(
            ["sh", "-c", 'exec "$@" 3<&0 4>&1 </dev/null >/dev/null 2>&1', "sh", program,
             "--headless", "--no-sandbox", "--remote-debugging-pipe", f"--user-data-dir={profile}"],
            stdin=subprocess.PIPE, stdout=subprocess.PIPE, bufsize=0)
        browser = Browser(process, f"http://127.0.0.1:{server.server_port}/")
        try:
            yield browser
        finally:
            browser.send("Browser.close")
            process.wait(60)


class Browser:
    def __init__(self, process, address):
        self.process, self.address = process, address
        self.ids, self.answers, self.unread = itertools.count(1), {}, b""

    def send(self, method, session=None, **params):
        """Doesn't wait for the answer, so the window may be busy."""
        message = {"id": next(self.ids), "method": method, "params": params}
        if session:
            message["sessionId"] = session
        self.process.stdin.write(json.dumps(message).encode() + b"\0")
        return message["id"]

    def call(self, method, session=None, **params):
        asked = self.send(method, session, **params)
        while asked not in self.answers:
            more = self.process.stdout.read(65536)
            assert more, "Chromium has gone"
            *messages, self.unread = (self.unread + more).split(b"\0")
            self.answers.update((answer.get("id"), answer) for answer in map(json.loads, messages))
        answer = self.answers.pop(asked)
        assert "result" in answer, answer
        return answer["result"]

    @contextlib.contextmanager
    def windows(self, *fragments):
        """Opens a window at each fragment. They share a storage that starts empty."""
        context = self.call("Target.createBrowserContext")["browserContextId"]
        yield [Window(self, context, fragment) for fragment in fragments]
        self.call("Target.disposeBrowserContext", browserContextId=context)


class Window:
    def __init__(self, browser, context, fragment):
        target = browser.call(
            "Target.createTarget", url="about:blank", browserContextId=context, newWindow=True,
            width=1280, height=1000)["targetId"]
        session = browser.call("Target.attachToTarget", targetId=target, flatten=True)["sessionId"]
        self.call = functools.partial(browser.call, session=session)
        self.send = functools.partial(browser.send, session=session)
        self.call("Emulation.setEmulatedMedia",
                  features=[{"name": "prefers-reduced-motion", "value": "reduce"}])
        self.call("Page.navigate", url=browser.address + fragment)
        self.wait_until("document.querySelector('.toolbar') && location.hash == ''")

    def run(self, code):
        answer = self.call("Runtime.evaluate", expression=code, returnByValue=True, awaitPromise=True)
        assert "exceptionDetails" not in answer, answer
        return answer["result"].get("value")

    def wait_until(self, condition):
        deadline = time.monotonic() + 60
        while not self.run(f"Boolean({condition})"):
            assert time.monotonic() < deadline, f"never true: {condition}"
            time.sleep(0.02)

    @contextlib.contextmanager
    def busy(self, before="", after=""):
        """Keeps the window in one task, as a long search would, between these two pieces of code."""
        hold = "const hold = new XMLHttpRequest(); hold.open('GET', '/hold', false); hold.send()"
        self.send("Runtime.evaluate", expression=f"setTimeout(() => {{ {before}; {hold}; {after} }})")
        HOLD.wait()
        yield
        time.sleep(0.2)
        HOLD.wait()

    def center(self, element):
        self.wait_until(element)
        return self.run(f"""{{
            const box = {element}.getBoundingClientRect();
            ({{x: box.x + box.width / 2, y: box.y + box.height / 2}})
        }}""")

    def mouse(self, kind, point, buttons=0):
        """`kind` is Pressed, Moved or Released, and `buttons` is 1 while the button is down."""
        button = "left" if buttons or kind == "Released" else "none"
        self.send("Input.dispatchMouseEvent", type="mouse" + kind, button=button, buttons=buttons,
                  clickCount=int(kind != "Moved"), **point)

    def click_at(self, point):
        self.mouse("Pressed", point, buttons=1)
        self.mouse("Released", point)

    def click(self, label):
        self.click_at(self.center(button(label)))

    def log_size(self):
        return self.run("document.querySelectorAll('.logbook li').length")


def button(label):
    return f"""[...document.querySelectorAll('button')]
        .find(it => (it.ariaLabel ?? it.textContent) == {json.dumps(label)})"""
