"""Starts the built server and calls it, for the scripts in this folder. They're given PROGRAM and PORT."""
import json
import os
import subprocess
from contextlib import contextmanager
from http.client import HTTPConnection

MANAGER, GRAZIER = "manager-token-for-tests", "grazier-token-for-tests"


def settings(zone, data="data"):
    return dict(os.environ, DATA=str(data), TZ=zone, MANAGER_TOKENS=f"mia:{MANAGER}", GRAZIER_TOKENS=f"gus:{GRAZIER}")


@contextmanager
def running(zone, data="data", ends_in_a_kill=False):
    """Runs the server until the block ends. It then has to stop cleanly, unless it's to be killed."""
    with open("server.log", "a") as log:
        server = subprocess.Popen([os.environ["PROGRAM"]], env=settings(zone, data), stdout=subprocess.PIPE, stderr=log)
    try:
        assert server.stdout.readline().startswith(b"ready"), "the server didn't start"
        yield
        if not ends_in_a_kill:
            server.terminate()
            assert server.wait(20) == 0, "the server didn't stop cleanly"
    finally:
        server.kill()
        server.wait()


def call(method, path, body=None, token=GRAZIER, key=None):
    """Returns the status and the reply's JSON."""
    connection = HTTPConnection("127.0.0.1", int(os.environ["PORT"]), timeout=60)
    headers = {"authorization": f"Bearer {token}", "content-type": "application/json"}
    if key:
        headers["idempotency-key"] = key
    connection.request(method, path, body and json.dumps(body, default=str), headers)
    response = connection.getresponse()
    reply = json.loads(response.read() or "null")
    connection.close()
    return response.status, reply
