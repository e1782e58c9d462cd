"""Starts and calls the built server, for the scripts beside this. It isn't a script itself."""
import http.client
import json
import os
import pathlib
import subprocess
import time
import zipfile

slowest = {}  # the longest that each route has taken, in seconds


class Server:
    """Runs for the length of a `with` block, with these settings in its environment."""

    def __init__(self, **settings):
        self.settings = settings

    def __enter__(self):
        self.start()
        return self

    def __exit__(self, *_):
        self.kill()

    def start(self):
        with open("server.log", "a") as log:
            self.process = subprocess.Popen(
                [os.environ["PROGRAM"]], env=os.environ | self.settings, stdout=subprocess.PIPE, stderr=log
            )
        assert self.process.stdout.readline(), "the server didn't start"

    def kill(self):
        self.process.kill()
        self.process.wait()

    def crash_and_restart(self):
        self.kill()
        self.start()

    def stop(self):
        self.process.terminate()
        assert self.process.wait(30) == 0, "the server didn't stop cleanly"


def restore(archive):
    """Unpacks data that an older build saved."""
    zipfile.ZipFile(pathlib.Path(__file__).parent / "saved" / archive).extractall("data")


def call(token, method, route, body=None, id="", status=200):
    headers = {"Content-Type": "application/json"}
    if token:
        headers["Authorization"] = f"Bearer {token}"
    sent = None if body is None else json.dumps(body, ensure_ascii=False).encode()
    connection = http.client.HTTPConnection("127.0.0.1", int(os.environ["PORT"]), timeout=60)
    began = time.monotonic()
    connection.request(method, route.replace(":id", id), sent, headers)
    response = connection.getresponse()
    text = response.read()
    connection.close()
    name = f"{method} {route}"
    slowest[name] = max(slowest.get(name, 0), time.monotonic() - began)
    assert response.status == status, (name, response.status, text[:300])
    return json.loads(text) if text else None


def log_in(name):
    return call("", "POST", "/login", {"name": name, "password": f"{name} password"})["token"]


def yours(view):
    return [diagram["is_yours"] for diagram in view["approved"]]
