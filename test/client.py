"""Starts the built server and times requests to it, for largest.py and slow/crowded.py."""
import json
import os
import subprocess
import time
import urllib.error
import urllib.request
from concurrent.futures import ThreadPoolExecutor

PASSWORD = "a long password"


class Client:
    def __init__(self, port):
        self.port = port
        self.opener = urllib.request.build_opener(urllib.request.ProxyHandler({}))
        self.slowest = {}

    def start_server(self, program, **options):
        """Returns the server's process once it's listening. Its organizer is olga."""
        env = dict(os.environ, PORT=str(self.port), ORGANIZER_NAME="olga",
                   ORGANIZER_PASSWORD=PASSWORD)
        server = subprocess.Popen([program], env=env, stdout=subprocess.PIPE, **options)
        assert server.stdout.readline(), "the server didn't start"
        return server

    def call(self, label, token, method, path, body=None, refusal=None):
        """Returns the reply's JSON. It has to succeed, or be refused with the code `refusal`."""
        request = urllib.request.Request(f"http://127.0.0.1:{self.port}{path}", method=method)
        if token:
            request.add_header("Authorization", f"Bearer {token}")
        if body is not None:
            request.add_header("Content-Type", "application/json")
            request.data = json.dumps(body).encode()  # with \u escapes, which take the most room
        began = time.monotonic()
        try:
            reply = self.opener.open(request, timeout=60).read()
            assert refusal is None, f"{label}: it wasn't refused"
        except urllib.error.HTTPError as failure:
            reply = failure.read()
            if refusal is None or json.loads(reply)["error"] != refusal:
                raise SystemExit(f"{label}: {failure.code} {reply}")
        self.slowest[label] = max(self.slowest.get(label, 0), time.monotonic() - began)
        return json.loads(reply) if reply else None

    def enter(self, path, name):
        """Joins or logs in, and returns the token."""
        body = {"name": name, "password": PASSWORD}
        return self.call("sign in", None, "POST", path, body)["token"]

    def join_all(self, names):
        with ThreadPoolExecutor(3) as pool:
            return list(pool.map(lambda name: self.enter("/join", name), names))

    def print_times(self):
        for label, seconds in self.slowest.items():
            print(f"{label}: {seconds * 1000:.0f} ms at most")
