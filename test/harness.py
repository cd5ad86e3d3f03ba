"""Starts and calls the built server for the scripts beside this. It has no #! line, so it isn't run as one."""
import json
import os
import subprocess
import time
import urllib.error
import urllib.request
from contextlib import contextmanager

SCHEDULER = "the-scheduler-token-for-this-script"


def port_of(copy):
    return int(os.environ["PORT"]) + copy


def settings_of(copy, time_zone="UTC"):
    return {**os.environ, "SCHEDULER_TOKEN": SCHEDULER, "TIME_ZONE": time_zone, "PORT": str(port_of(copy))}


def call(method, path, body=None, token=SCHEDULER, copy=0):
    request = urllib.request.Request(
        f"http://127.0.0.1:{port_of(copy)}{path}",
        method=method,
        data=None if body is None else json.dumps(body).encode(),
        headers={"authorization": f"Bearer {token}", "content-type": "application/json"},
    )
    try:
        with urllib.request.urlopen(request, timeout=60) as reply:
            return reply.status, None if reply.status == 204 else json.load(reply)
    except urllib.error.HTTPError as refusal:
        return refusal.code, json.load(refusal)


def ok(method, path, body=None, token=SCHEDULER):
    status, reply = call(method, path, body, token)
    assert status < 300, (method, path, status, reply)
    return reply


def wait_for(copy):
    for _ in range(600):
        try:
            return urllib.request.urlopen(f"http://127.0.0.1:{port_of(copy)}/healthz", timeout=5).close()
        except OSError:
            time.sleep(0.1)
    raise AssertionError("the server didn't start")


@contextmanager
def serving(copies=1):
    """Starts the copies together on one database, and stops them when the block ends."""
    with open("servers.log", "w") as log:
        servers = [
            subprocess.Popen([os.environ["PROGRAM"]], env=settings_of(copy), stdout=log, stderr=log)
            for copy in range(copies)
        ]
    try:
        for copy in range(copies):
            wait_for(copy)
        yield
    finally:
        for server in servers:
            server.terminate()
            server.wait()
