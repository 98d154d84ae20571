# Starts the built server for a script, which calls its exports or opens its page as the master.
import contextlib
import fcntl
import http.cookiejar
import json
import os
import subprocess
import tempfile
import time
import urllib.request

import chromium

URL = os.environ["URL"]
EMAIL, PASSWORD = "master@example.com", "a-long-password"  # as in README.md
cookies = http.cookiejar.CookieJar()
client = urllib.request.build_opener(
    urllib.request.ProxyHandler({}), urllib.request.HTTPCookieProcessor(cookies)
)


def call(export, **arguments):
    headers = {"content-type": "application/json", "origin": URL}
    request = urllib.request.Request(f"{URL}/_calls/{export}", json.dumps(arguments).encode(), headers)
    return json.loads(client.open(request, timeout=30).read() or "null")


# Lists a painting of the master's own, and returns its id.
def add(album, title, span="one_page"):
    details = {"title": title, "painter_id": call("account/me")["id"], "span": span}
    return call("paintings/add", album_id=album, warned=[], details=details)


# Returns how many paintings weren't approved yet.
def approve_the_rest(album):
    standings = call("albums/plan", id=album)["standings"]
    rest = [standing for standing in standings if standing["status"] != "approved"]
    for standing in rest:
        call("answers/approve", album_id=album, seen=standing)
    return len(rest)


# What a release or a deletion says that the master has seen.
def contents_of(album):
    plan = call("albums/plan", id=album)
    return {part: plan[part] for part in ["id", "title", "paintings", "painters", "binding", "lone_page"]}


def wait_for_server():
    for _ in range(300):
        try:
            return client.open(f"{URL}/healthz")
        except OSError:
            time.sleep(0.1)
    raise SystemExit("the server didn't start")


@contextlib.contextmanager
def running_server():
    # This is held until the script ends, since play.sh has to run alone.
    fcntl.flock(os.open(os.path.dirname(os.path.abspath(__file__)), os.O_RDONLY), fcntl.LOCK_SH)
    with tempfile.TemporaryDirectory() as folder:
        settings = {"DATA": f"{folder}/data", "ADMIN_EMAIL": EMAIL, "ADMIN_PASSWORD": PASSWORD, "SMTP": "log"}
        server = subprocess.Popen([os.environ["PROGRAM"]], env={**os.environ, **settings})
        try:
            wait_for_server()
            call("account/sign_in", email=EMAIL, password=PASSWORD)
            yield
        finally:
            server.terminate()
            server.wait()


@contextlib.contextmanager
def signed_in_tab(width, height):
    with chromium.open_tab(width, height) as tab:
        for cookie in cookies:
            tab.send("Network.setCookie", name=cookie.name, value=cookie.value, url=URL)
        yield tab
