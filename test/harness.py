"""Starts the built server for the scripts beside this file, and sends it requests."""
import contextlib
import json
import os
import subprocess
import time
import urllib.error
import urllib.request

TOKEN = "the-admin-token-of-this-script"
PORT = int(os.environ["PORT"])


@contextlib.contextmanager
def serving(*ports):
    """Runs a copy of the server on each port, until the block ends. They share one database."""
    servers = [
        subprocess.Popen([os.environ["PROGRAM"]], env={**os.environ, "ADMIN_TOKEN": TOKEN, "PORT": str(port)})
        for port in ports
    ]
    try:
        for port in ports:
            wait_until_up(port)
        yield
    finally:
        for server in servers:
            server.terminate()
            server.wait()


def wait_until_up(port):
    for _ in range(600):
        with contextlib.suppress(OSError):
            if request("GET", "/healthz", port=port)[0] == 200:
                return
        time.sleep(0.1)
    raise TimeoutError("the server didn't start")


def request(method, path, body=None, port=PORT):
    """Sends a request as the admin. Returns the reply's status and its bytes."""
    data = None if body is None else json.dumps(body, separators=(",", ":")).encode()
    headers = {"authorization": f"Bearer {TOKEN}", "content-type": "application/json"}
    sent = urllib.request.Request(f"http://127.0.0.1:{port}{path}", data, headers, method=method)
    try:
        reply = urllib.request.urlopen(sent, timeout=60)
    except urllib.error.HTTPError as refusal:
        reply = refusal
    return reply.status, reply.read()


def send(method, path, body=None, expected=200):
    """The same, but it checks the status, and returns the reply's JSON if it has any."""
    status, text = request(method, path, body)
    assert status == expected, (method, path, status, text[:500])
    return json.loads(text) if text else None


def tanks(count, before, after):
    return [
        {"name": str(n), "before": {"liters": before, "celsius": 15}, "after": {"liters": after, "celsius": 15}}
        for n in range(count)
    ]
