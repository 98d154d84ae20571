# Starts the built server for a script, and calls its exports as the master.
import contextlib
import fcntl
import http.cookiejar
import json
import os
import subprocess
import tempfile
import time
import urllib.request

URL = os.environ["URL"]
EMAIL, PASSWORD = "master@example.com", "a-long-password"
cookies = http.cookiejar.CookieJar()
client = urllib.request.build_opener(
    urllib.request.ProxyHandler({}), urllib.request.HTTPCookieProcessor(cookies)
)


def call(export, **arguments):
    headers = {"content-type": "application/json", "origin": URL}
    request = urllib.request.Request(f"{URL}/_calls/{export}", json.dumps(arguments).encode(), headers)
    return json.loads(client.open(request, timeout=30).read() or "null")


def wait_for_server():
    for _ in range(300):
        try:
            return client.open(f"{URL}/healthz")
        except OSError:
            time.sleep(0.1)
    raise SystemExit("the server didn't start")


@contextlib.contextmanager
def running_server():
    # This is held until the script ends, since play.sh has to run alone.
    fcntl.flock(os.open(os.path.dirname(os.path.abspath(__file__)), os.O_RDONLY), fcntl.LOCK_SH)
    with tempfile.TemporaryDirectory() as folder:
        settings = {"DATA": f"{folder}/data", "ADMIN_EMAIL": EMAIL, "ADMIN_PASSWORD": PASSWORD, "SMTP": "log"}
        server = subprocess.Popen([os.environ["PROGRAM"]], env={**os.environ, **settings})
        try:
            wait_for_server()
            call("account/sign_in", email=EMAIL, password=PASSWORD)
            yield
        finally:
            server.terminate()
            server.wait()
