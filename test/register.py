"""What the scripts share: starting the built server, calling it, and a few bodies. This isn't a
script itself."""
import contextlib
import json
import os
import subprocess
import time
import urllib.error
import urllib.request

TOKEN = "a token that's only for these scripts"
PORTS = [int(os.environ["PORT"]), int(os.environ["PORT"]) + 1]


def call(path, body=None, copy=0):
    request = urllib.request.Request(
        f"http://127.0.0.1:{PORTS[copy % 2]}{path}",
        data=None if body is None else json.dumps(body).encode(),
        headers={"authorization": f"Bearer {TOKEN}", "content-type": "application/json"},
    )
    began = time.monotonic()
    try:
        reply = urllib.request.urlopen(request, timeout=60)
    except urllib.error.HTTPError as refusal:
        reply = refusal
    text = reply.read()
    if time.monotonic() - began > 0.3:
        print(f"{path}: {reply.status} in {time.monotonic() - began:.1f} s, {len(text)} bytes")
    return reply.status, json.loads(text)


def expect(status, path, body=None, copy=0):
    got, reply = call(path, body, copy)
    assert got == status, (path, got, str(reply)[:500])
    return reply


def wait_until_up(port):
    for _ in range(300):
        try:
            return urllib.request.urlopen(f"http://127.0.0.1:{port}/healthz", timeout=5)
        except OSError:
            time.sleep(0.1)
    raise SystemExit("the server didn't start")


@contextlib.contextmanager
def running(copies=1):
    servers = []
    try:
        for port in PORTS[:copies]:
            settings = {**os.environ, "PORT": str(port), "ADMIN_TOKEN": TOKEN}
            servers.append(subprocess.Popen([os.environ["PROGRAM"]], env=settings))
        for port in PORTS[:copies]:
            wait_until_up(port)
        yield
    finally:
        for server in servers:
            server.kill()
            server.wait()


def gift(**more):
    return {"donor": "Ada", "credit_line": "Gift of Ada", "received_on": "2020-05-01", **more}


def loan(numbers):
    return {"borrower": "County Hall", "due_on": "9999-12-31", "numbers": numbers}


def correction(**more):
    return {"reason": "🏺" * 1000, **more}
