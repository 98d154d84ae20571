#!/usr/bin/env python3
# Takes the largest album, with the longest titles, through the built server: it's filled, approved,
# reordered, approved again and released.
import json
import os
import subprocess
import tempfile
import time
import urllib.request

URL = os.environ["URL"]
PAINTINGS = 300
browser = urllib.request.build_opener(
    urllib.request.ProxyHandler({}), urllib.request.HTTPCookieProcessor()
)


def call(export, **arguments):
    headers = {"content-type": "application/json", "origin": URL}
    request = urllib.request.Request(f"{URL}/_calls/{export}", json.dumps(arguments).encode(), headers)
    return json.loads(browser.open(request, timeout=30).read() or "null")


def wait_for_server():
    for _ in range(300):
        try:
            return browser.open(f"{URL}/healthz")
        except OSError:
            time.sleep(0.1)
    raise SystemExit("the server didn't start")


def approve_the_rest(album):
    standings = call("albums/plan", id=album)["standings"]
    rest = [standing for standing in standings if standing["status"] != "approved"]
    for standing in rest:
        call("answers/approve", album_id=album, seen=standing)
    return len(rest)


def publish():
    call("account/sign_in", email="master@example.com", password="a-long-password")
    painter = call("account/me")["id"]
    title = {"english": "e" * 100, "persian": "پ" * 100}
    album = call("albums/begin", title=title)
    details = {"title": title, "painter_id": painter, "span": "one_page"}
    ids = [call("paintings/add", album_id=album, details=details) for _ in range(PAINTINGS)]
    assert approve_the_rest(album) == PAINTINGS

    # Swapping the second and third paintings gives four of them new neighbors.
    call("paintings/reorder", album_id=album, seen=ids, order=[ids[0], ids[2], ids[1]] + ids[3:])
    assert approve_the_rest(album) == 4

    paintings = call("albums/plan", id=album)["paintings"]
    call("albums/release", seen={"id": album, "title": title, "paintings": paintings})
    assert call("albums/plan", id=album)["released_at"]


with tempfile.TemporaryDirectory() as folder:
    settings = {
        "DATA": f"{folder}/data",
        "ADMIN_EMAIL": "master@example.com",
        "ADMIN_PASSWORD": "a-long-password",
    }
    server = subprocess.Popen([os.environ["PROGRAM"]], env={**os.environ, **settings})
    try:
        wait_for_server()
        publish()
    finally:
        server.terminate()
        server.wait()
