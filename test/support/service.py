"""Starts the built server and calls it, for the scripts in test/ and slow/."""
import http.client
import json
import os
import resource
import subprocess
import time

MIB = 1 << 20
BOUNDARY = "2f1c9a7be04d4c58a6d3"
FORM_TYPE = f"multipart/form-data; boundary={BOUNDARY}"


def timed(step, function):
    began = time.monotonic()
    result = function()
    print(f"{step}: {time.monotonic() - began:.2f} s")
    return result


def time_runs(send_run, until, pause=0):
    """Has a small team send run after run, at least once, and returns the longest that one took."""
    waits = []
    while not waits or not until():
        began = time.monotonic()
        send_run()
        waits.append(time.monotonic() - began)
        time.sleep(pause)
    print(f"the small team's {len(waits)} runs: median {sorted(waits)[len(waits) // 2]:.2f} s, longest {max(waits):.2f} s")
    return max(waits)


def limit_open_files():
    """This is the usual limit for a login or a service, and the server inherits it."""
    resource.setrlimit(resource.RLIMIT_NOFILE, (1024, 1024))


def new_commit():
    return os.urandom(20).hex()


def form(commit, merge_base, files):
    parts = [('name="commit"', commit.encode()), ('name="merge_base"', merge_base.encode())]
    parts += [(f'name="{name}"; filename="f"', contents) for name, contents in files.items()]
    chunks = []
    for names, contents in parts:
        chunks += [f"--{BOUNDARY}\r\ncontent-disposition: form-data; {names}\r\n\r\n".encode(), contents, b"\r\n"]
    return b"".join(chunks + [f"--{BOUNDARY}--\r\n".encode()])


def new_files(count, size=16):
    return {f"s{number}": os.urandom(size) for number in range(count)}


def new_form(count, size=16):
    """A run from m1, with a new commit and new contents."""
    return form(new_commit(), "m1", new_files(count, size))


def longest_names(prefix, contents=lambda: b"x"):
    """As many snapshots as a run may have, with the longest names. Each begins with the letter `prefix`."""
    return {f"{prefix}{number:0511}": contents() for number in range(10_000)}


def stored_files():
    names = os.listdir("data/blobs") if os.path.isdir("data/blobs") else []
    return {name for name in names if not name.startswith("-")}


class Server:
    def __init__(self, **settings):
        self.settings = settings

    def __enter__(self):
        self.start()
        return self

    def __exit__(self, *_):
        self.kill()

    def start(self):
        settings = dict(os.environ, ADMIN_NAME="root", ADMIN_PASSWORD="root password", **self.settings)
        self.process = subprocess.Popen([os.environ["PROGRAM"]], env=settings, stdout=subprocess.PIPE)
        assert self.process.stdout.readline(), "the server didn't start"

    def kill(self):
        self.process.kill()
        self.process.wait()


class Client:
    def __init__(self, headers=None):
        self.headers = headers or {}

    def call(self, method, path, body=None, status=200, content_type="application/json"):
        """Returns the reply's JSON, or else its bytes. `status` may be a tuple. A session's cookie is kept."""
        connection = http.client.HTTPConnection("127.0.0.1", int(os.environ["PORT"]), timeout=300)
        sent = json.dumps(body).encode() if isinstance(body, dict) else body
        connection.request(method, path, sent, {**self.headers, "content-type": content_type})
        reply = connection.getresponse()
        received = reply.read()
        connection.close()
        assert reply.status in (status if isinstance(status, tuple) else [status]), (method, path, reply.status, received[:300])
        if cookie := reply.getheader("set-cookie"):
            self.headers["cookie"] = cookie.split(";")[0]
        return json.loads(received) if "json" in reply.getheader("content-type", "") else received


class Team:
    def __init__(self, name):
        self.path = f"/teams/{name}"
        self.owner, admin = Client(), Client()
        self.owner.call("POST", "/join", {"name": name, "password": "a long password"})
        admin.call("POST", "/login", {"name": "root", "password": "root password"})
        admin.call("PUT", self.path, {"owner": name}, 204)
        key = self.owner.call("POST", f"{self.path}/keys", {"label": "ci"}, 201)["key"]
        self.ci = Client({"authorization": f"Bearer {key}"})

    def send_history(self, commits, status=204):
        self.ci.call("POST", f"{self.path}/main-line", "\n".join(commits).encode(), status, "text/plain")

    def upload(self, commit, merge_base, files):
        """Returns the new run's path."""
        return self.send_form(form(commit, merge_base, files))

    def send_form(self, body):
        run = self.ci.call("POST", f"{self.path}/runs", body, 201, FORM_TYPE)
        return f"{self.path}/runs/{run['id']}"

    def push(self, files):
        """Uploads a run from m1 under a new commit, and returns its path once it has its report."""
        run = self.upload(new_commit(), "m1", files)
        self.report(run)
        return run

    def upload_and_approve(self, commit, files):
        """Makes a baseline without waiting for its report, and returns its path."""
        run = self.upload(commit, commit, files)
        self.owner.call("POST", f"{run}/approve", status=204)
        return run

    def prune(self, keep):
        """Calls until `more` is false, and returns how many runs were deleted."""
        deleted, more = 0, True
        while more:
            reply = self.owner.call("POST", f"{self.path}/prune", {"keep": keep})
            deleted, more = deleted + reply["deleted"], reply["more"]
        return deleted

    def report(self, run):
        """Waits for the run to be compared."""
        deadline = time.monotonic() + 120
        while (report := self.ci.call("GET", run))["run"]["status"] == "queued":
            assert time.monotonic() < deadline, "the run wasn't compared"
            time.sleep(0.02)
        return report


def new_teams(names, history=("m1",)):
    teams = [Team(name) for name in names]
    for team in teams:
        team.send_history(history)
    return teams
