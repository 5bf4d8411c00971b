#!/usr/bin/env python3
# A finger that rests on the green drags as a prompt one does. The page tests' fingers never make a
# long press, so this drives the built page with the touch emulation of Chromium's DevTools.
import fcntl
import functools
import http.server
import json
import os
import shutil
import subprocess
import sys
import tempfile
import threading
import time


class Files(http.server.SimpleHTTPRequestHandler):
    def log_message(self, *_):
        pass


class Chromium:
    def __init__(self, program, profile):
        (its_input, self.commands), (replies, its_output) = os.pipe(), os.pipe()
        ends = [fcntl.fcntl(end, fcntl.F_DUPFD_CLOEXEC, 10) for end in (its_input, its_output)]

        # Chromium's own sandbox won't start for root.
        flags = ["--no-sandbox"] if os.geteuid() == 0 else []
        self.process = subprocess.Popen(
            [program, "--headless", "--remote-debugging-pipe", f"--user-data-dir={profile}", *flags],
            preexec_fn=lambda: (os.dup2(ends[0], 3), os.dup2(ends[1], 4)),
            close_fds=False,
            stderr=subprocess.DEVNULL,
        )
        for end in (its_input, its_output, *ends):
            os.close(end)
        self.replies, self.count = os.fdopen(replies, "rb"), 0

    def send(self, method, session=None, **params):
        self.count += 1
        command = {"id": self.count, "method": method, "params": params}
        if session:
            command["sessionId"] = session
        os.write(self.commands, json.dumps(command).encode() + b"\0")

    def call(self, method, session=None, **params):
        self.send(method, session, **params)
        while True:
            text = b""
            while (byte := self.replies.read(1)) != b"\0":
                assert byte, "Chromium has gone"
                text += byte
            reply = json.loads(text)
            if reply.get("id") == self.count:
                assert "result" in reply, reply
                return reply["result"]


# A page that's 390 by 800, with nothing saved.
class Phone:
    def __init__(self):
        context = chromium.call("Target.createBrowserContext")
        target = chromium.call("Target.createTarget", url="about:blank", **context)
        self.session = chromium.call("Target.attachToTarget", flatten=True, **target)["sessionId"]
        self.close = lambda: chromium.call("Target.disposeBrowserContext", **context)
        size = {"width": 390, "height": 800, "deviceScaleFactor": 1, "mobile": True}
        self.call("Emulation.setDeviceMetricsOverride", **size)
        self.call("Emulation.setTouchEmulationEnabled", enabled=True)
        self.call("Page.navigate", url=f"http://127.0.0.1:{server.server_port}/")
        self.expect("document.querySelector('#green')?.width > 300", True)
        self.read("menus = 0; addEventListener('contextmenu', () => menus += 1)")
        self.read("lifts = 0; addEventListener('pointerup', () => lifts += 1)")

    def call(self, method, **params):
        return chromium.call(method, self.session, **params)

    def read(self, code):
        return self.call("Runtime.evaluate", expression=code, returnByValue=True)["result"].get("value")

    def expect(self, code, wanted):
        deadline = time.monotonic() + 30
        while (seen := self.read(code)) != wanted:
            assert time.monotonic() < deadline, f"{code} is {seen}, and not {wanted}"
            time.sleep(0.05)

    def click(self, label):
        button = f"""[...document.querySelectorAll('button:enabled')]
            .find(it => (it.ariaLabel ?? it.textContent) == '{label}')"""
        self.expect(f"{button} != null", True)
        self.read(f"{button}.click()")

    # Chromium doesn't answer for a mouse event that it turns into a touch.
    def mouse(self, step, down, button="left", **more):
        x, y = self.middle
        event = {"type": f"mouse{step}", "x": x, "y": y + down, "button": button, "clickCount": 1}
        event["pointerType"] = "pen" if self.pointer == "pen" else "mouse"
        chromium.send("Input.dispatchMouseEvent", self.session, **event, **more)
        time.sleep(0.05)

    def rest(self):
        menus = self.read("menus")
        time.sleep(2)
        self.expect("menus", menus + 1)

    # DevTools can't make a long press with a pen, or with a finger that has moved.
    def ask_for_menu(self):
        menu = {"pointerType": self.pointer, "button": -1, "bubbles": True, "cancelable": True}
        event = f"new PointerEvent('contextmenu', {json.dumps(menu)})"
        would_open = self.read(f"document.querySelector('#green').dispatchEvent({event})")
        assert would_open is False, "the browser's menu would take the drag away"

    def right_click(self):
        self.mouse("Pressed", self.down, button="right", buttons=3)
        self.mouse("Released", self.down, button="right", buttons=1)

    # This goes 120 pixels down from the middle of the green, and pauses on the way.
    def drag(self, pause=lambda: None, pause_at=0, pointer="touch"):
        self.pointer = pointer
        self.call("Emulation.setEmitTouchEventsForMouse", enabled=pointer == "touch")
        self.middle = self.read("""(box => [box.x + box.width / 2, box.y + box.height / 2])
            (document.querySelector('#green').getBoundingClientRect())""")
        lifts = self.read("lifts")
        for self.down in (0, 60, 120):
            self.mouse("Moved" if self.down else "Pressed", self.down, buttons=1)
            if self.down == pause_at:
                pause()
        self.mouse("Released", 120)
        self.expect("lifts", lifts + 1)


TALLY = "[...document.querySelectorAll('.tally dd')].map(it => it.textContent)"
AIM = "[...document.querySelectorAll('.reading')].map(it => it.textContent)"
LIE = "document.querySelector('#green').ariaLabel"
PLACE = "[...document.querySelectorAll('.inspector [type=number]')].map(it => it.value)"


def a_finger_that_rests_still_putts(phone):
    phone.drag(phone.rest)
    phone.expect(AIM, ["0°", "3.9 m/s"])
    phone.expect(LIE, "The ball is on turf, 1.1 m from the cup.")
    phone.expect(TALLY, ["2", "1", "0"])


def a_held_post_goes_where_a_prompt_drag_takes_it_in_one_step(phone):
    for label in ("My holes", "New hole", "Add post"):
        phone.click(label)
    phone.expect(PLACE, ["5", "2.5"])
    phone.drag()
    prompt = phone.read(PLACE)
    assert prompt != ["5", "2.5"]
    phone.click("Undo")
    phone.expect(PLACE, ["5", "2.5"])
    phone.drag(phone.rest)
    phone.expect(PLACE, prompt)
    phone.click("Undo")
    phone.expect(PLACE, ["5", "2.5"])


# The pointers take turns on one page, as on a laptop that has a touch screen.
def only_a_right_click_calls_a_drag_off(phone, reading, untouched, take_back):
    for pointer, pause, pause_at, should_work in [
        ("touch", phone.rest, 0, True),
        ("mouse", phone.right_click, 0, False),
        ("touch", phone.ask_for_menu, 60, True),
        ("mouse", phone.right_click, 120, False),
        ("pen", phone.ask_for_menu, 0, True),
        ("pen", phone.right_click, 60, False),
        ("pen", phone.ask_for_menu, 120, True),
        ("mouse", lambda: time.sleep(1), 0, True),
    ]:
        phone.expect(reading, untouched)
        phone.drag(pause, pause_at, pointer)
        has_worked = phone.read(reading) != untouched
        assert has_worked == should_work, (pointer, pause.__name__, pause_at, has_worked)
        if has_worked:
            phone.click(take_back)


def in_play_only_a_right_click_calls_a_drag_off(phone):
    for label in ("My holes", "New hole", "Play"):
        phone.click(label)
    only_a_right_click_calls_a_drag_off(phone, TALLY, ["–", "0", "0"], "Restart hole")


def in_the_editor_only_a_right_click_calls_a_drag_off(phone):
    for label in ("My holes", "New hole", "Add post"):
        phone.click(label)
    only_a_right_click_calls_a_drag_off(phone, PLACE, ["5", "2.5"], "Undo")


tests = [
    in_play_only_a_right_click_calls_a_drag_off,
    in_the_editor_only_a_right_click_calls_a_drag_off,
    a_finger_that_rests_still_putts,
    a_held_post_goes_where_a_prompt_drag_takes_it_in_one_step,
]

names = ["chromium", "chromium-browser", "google-chrome", "chrome-headless-shell"]
program = os.environ.get("CHROME_PATH") or next(filter(None, map(shutil.which, names)), None)
if not program:
    sys.exit("This needs Chromium, on PATH or at CHROME_PATH.")

files = functools.partial(Files, directory=os.environ["SITE"])
server = http.server.ThreadingHTTPServer(("127.0.0.1", 0), files)
with tempfile.TemporaryDirectory(ignore_cleanup_errors=True) as profile:
    chromium = Chromium(program, profile)
    threading.Thread(target=server.serve_forever, daemon=True).start()
    try:
        for test in tests:
            print(test.__name__, flush=True)
            phone = Phone()
            test(phone)
            phone.close()
    finally:
        chromium.process.terminate()
        chromium.process.wait()
