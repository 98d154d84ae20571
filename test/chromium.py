# Drives one tab of a headless Chromium, over its DevTools pipe, for a script that reads pixels.
import base64
import contextlib
import fcntl
import json
import os
import select
import shutil
import subprocess
import tempfile
import time
import zlib

PATIENCE = 60  # seconds


class Tab:
    def __init__(self, commands, replies):
        self.commands, self.replies = commands, replies
        self.unread, self.last_id, self.session = b"", 0, {}
        target = self.send("Target.createTarget", url="about:blank")
        self.session = self.send("Target.attachToTarget", **target, flatten=True)

    def send(self, method, **params):
        self.last_id += 1
        command = {"id": self.last_id, "method": method, "params": params, **self.session}
        os.write(self.commands, json.dumps(command).encode() + b"\0")
        while (message := self.next_message()).get("id") != self.last_id:
            pass
        assert "error" not in message, (method, message)
        return message["result"]

    def next_message(self):
        while b"\0" not in self.unread:
            assert select.select([self.replies], [], [], PATIENCE)[0], "Chromium isn't answering"
            more = os.read(self.replies, 1 << 16)
            assert more, "Chromium has stopped"
            self.unread += more
        message, self.unread = self.unread.split(b"\0", 1)
        return json.loads(message)

    def run(self, script):
        reply = self.send("Runtime.evaluate", expression=script, returnByValue=True)
        assert "exceptionDetails" not in reply, reply
        return reply["result"].get("value")

    def wait_until(self, script):
        deadline = time.monotonic() + PATIENCE
        while not (value := self.run(script)):
            assert time.monotonic() < deadline, f"this never came true: {script}"
            time.sleep(0.05)
        return value

    def visit(self, url):
        self.send("Page.navigate", url=url)
        self.wait_until(
            f"location.pathname == new URL('{url}').pathname && document.readyState == 'complete'"
            " && !document.querySelector('[aria-busy=true]')"
        )

    # The server draws a screen first, and its controls are disabled until the script takes over.
    def control(self, selector):
        script = f"document.querySelector('{selector}:enabled')"
        self.wait_until(f"!!{script}")
        return self.send("Runtime.evaluate", expression=script)["result"]["objectId"]

    def click(self, selector):
        press = "function () { this.click() }"
        self.send("Runtime.callFunctionOn", functionDeclaration=press, objectId=self.control(selector))

    def press(self, key, code):
        for kind in ["keyDown", "keyUp"]:
            self.send("Input.dispatchKeyEvent", type=kind, key=key, code=code)

    def choose_file(self, path):
        self.send("DOM.setFileInputFiles", files=[path], objectId=self.control("input[type=file]"))

    # The red, green and blue that are on the screen at a point of the page.
    def color_at(self, x, y):
        clip = {"x": int(x), "y": int(y), "width": 1, "height": 1, "scale": 1}
        png = base64.b64decode(self.send("Page.captureScreenshot", format="png", clip=clip)["data"])
        return first_pixel(png)


def first_pixel(png):
    at, packed = 8, b""
    while at < len(png):
        size = int.from_bytes(png[at : at + 4], "big")
        if png[at + 4 : at + 8] == b"IDAT":
            packed += png[at + 8 : at + 8 + size]
        at += size + 12

    # A row begins with a byte that names its filter, and no filter changes the first pixel.
    return tuple(zlib.decompress(packed)[1:4])


def find_program():
    named = [os.environ.get("CHROME_PATH"), os.environ.get("CHROME")]
    for name in named + ["chrome-headless-shell", "chromium", "chromium-browser", "google-chrome"]:
        if name and shutil.which(name):
            return shutil.which(name)
    raise SystemExit("Chromium wasn't found. Put it on the PATH, or set CHROME_PATH.")


@contextlib.contextmanager
def open_tab(width, height):
    (its_input, commands), (replies, its_output) = os.pipe(), os.pipe()

    # Chromium reads descriptor 3 and writes to 4, and the pipes may have those numbers already.
    def connect_pipes():
        spare = [fcntl.fcntl(end, fcntl.F_DUPFD, 5) for end in (its_input, its_output)]
        os.dup2(spare[0], 3)
        os.dup2(spare[1], 4)

    with tempfile.TemporaryDirectory(ignore_cleanup_errors=True) as profile:
        flags = ["--headless", "--remote-debugging-pipe", f"--user-data-dir={profile}"]
        flags += ["--no-proxy-server", "--disable-background-networking", "--disable-dev-shm-usage"]

        # This follows the setting that `stet test` has for its own Chromium.
        if os.environ.get("STET_NO_BROWSER_SANDBOX") == "1":
            flags.append("--no-sandbox")

        browser = subprocess.Popen(
            [find_program(), *flags], preexec_fn=connect_pipes, close_fds=False, stderr=subprocess.DEVNULL
        )
        os.close(its_input)
        os.close(its_output)
        try:
            tab = Tab(commands, replies)
            size = {"width": width, "height": height, "deviceScaleFactor": 1, "mobile": False}
            tab.send("Emulation.setDeviceMetricsOverride", **size)
            yield tab
        finally:
            browser.terminate()
            browser.wait()
