# Drives the built page through Chromium's DevTools, for what the page tests can't do.
import contextlib
import fcntl
import functools
import http.server
import json
import os
import shutil
import subprocess
import sys
import tempfile
import threading
import time


class Files(http.server.SimpleHTTPRequestHandler):
    def log_message(self, *_):
        pass


class Chromium:
    def __init__(self, program, profile):
        (its_input, self.commands), (replies, its_output) = os.pipe(), os.pipe()
        ends = [fcntl.fcntl(end, fcntl.F_DUPFD_CLOEXEC, 10) for end in (its_input, its_output)]

        # Chromium's own sandbox won't start for root.
        flags = ["--no-sandbox"] if os.geteuid() == 0 else []
        self.process = subprocess.Popen(
            [program, "--headless", "--remote-debugging-pipe", f"--user-data-dir={profile}", *flags],
            preexec_fn=lambda: (os.dup2(ends[0], 3), os.dup2(ends[1], 4)),
            close_fds=False,
            stderr=subprocess.DEVNULL,
        )
        for end in (its_input, its_output, *ends):
            os.close(end)
        self.replies, self.count = os.fdopen(replies, "rb"), 0

    def send(self, method, session=None, **params):
        self.count += 1
        command = {"id": self.count, "method": method, "params": params}
        if session:
            command["sessionId"] = session
        os.write(self.commands, json.dumps(command).encode() + b"\0")

    def call(self, method, session=None, **params):
        self.send(method, session, **params)
        while True:
            text = b""
            while (byte := self.replies.read(1)) != b"\0":
                assert byte, "Chromium has gone"
                text += byte
            reply = json.loads(text)
            if reply.get("id") == self.count:
                assert "result" in reply, reply
                return reply["result"]


# The game in a window of its own, with nothing saved.
class Page:
    def __init__(self, chromium, address, width=1280, height=800, has_touch=False):
        self.chromium = chromium
        self.context = chromium.call("Target.createBrowserContext")
        target = chromium.call("Target.createTarget", url="about:blank", **self.context)
        self.session = chromium.call("Target.attachToTarget", flatten=True, **target)["sessionId"]
        size = {"width": width, "height": height, "deviceScaleFactor": 1, "mobile": has_touch}
        self.call("Emulation.setDeviceMetricsOverride", **size)
        self.call("Emulation.setTouchEmulationEnabled", enabled=has_touch)
        self.call("Page.navigate", url=address)
        self.expect("document.querySelector('#green')?.width > 300", True)

    def close(self):
        self.chromium.call("Target.disposeBrowserContext", **self.context)

    def call(self, method, **params):
        return self.chromium.call(method, self.session, **params)

    def read(self, code):
        return self.call("Runtime.evaluate", expression=code, returnByValue=True)["result"].get("value")

    def expect(self, code, wanted):
        deadline = time.monotonic() + 30
        while (seen := self.read(code)) != wanted:
            assert time.monotonic() < deadline, f"{code} is {seen}, and not {wanted}"
            time.sleep(0.05)

    def click(self, label):
        button = f"""[...document.querySelectorAll('button:enabled')]
            .find(it => (it.ariaLabel ?? it.textContent) == '{label}')"""
        self.expect(f"{button} != null", True)
        self.read(f"{button}.click()")


# Gives a browser, and the address that the site is served at.
@contextlib.contextmanager
def start():
    names = ["chromium", "chromium-browser", "google-chrome", "chrome-headless-shell"]
    program = os.environ.get("CHROME_PATH") or next(filter(None, map(shutil.which, names)), None)
    if not program:
        sys.exit("This needs Chromium, on PATH or at CHROME_PATH.")

    files = functools.partial(Files, directory=os.environ["SITE"])
    server = http.server.ThreadingHTTPServer(("127.0.0.1", 0), files)
    with tempfile.TemporaryDirectory(ignore_cleanup_errors=True) as profile:
        chromium = Chromium(program, profile)
        threading.Thread(target=server.serve_forever, daemon=True).start()
        try:
            yield chromium, f"http://127.0.0.1:{server.server_port}/"
        finally:
            chromium.process.terminate()
            chromium.process.wait()
