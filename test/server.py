"""What the Python scripts share. They're given PROGRAM, PORT and URL, and run in an empty folder."""
import contextlib
import json
import os
import subprocess
import urllib.request


@contextlib.contextmanager
def running_server():
    """Starts the built server, waits until it's ready, and stops it afterward if it's still running."""
    server = subprocess.Popen([os.environ["PROGRAM"]], stdout=subprocess.PIPE)
    try:
        assert server.stdout.readline(), "the server didn't start"
        yield server
    finally:
        server.terminate()
        server.wait()


def call(token, method, path, body=None):
    """Returns the reply's JSON, if it has any. A refusal raises an error."""
    headers = {"content-type": "application/json"}
    if token:
        headers["authorization"] = f"Bearer {token}"
    data = None if body is None else json.dumps(body).encode()
    request = urllib.request.Request(os.environ["URL"] + path, data, headers, method=method)
    with urllib.request.urlopen(request, timeout=60) as response:
        reply = response.read()
    return json.loads(reply) if reply else None
