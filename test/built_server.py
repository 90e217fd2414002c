"""What the scripts share: running the built server, and calling it."""
import contextlib, json, os, re, subprocess, time, urllib.error, urllib.request, uuid

slowest = {}


class Person:
    cookie = ""

    def sign_up(self, login, name):
        account = dict(name=name, email=f"{login}@example.com", password="a-password")
        self.call("account/join", **account, code=None)
        code = logged(rf"{login}@example\.com.*?(\w{{4}}-\w{{4}}-\w{{4}})")
        self.call("account/join", **account, code=code)
        return self

    def call(self, export, **arguments):
        headers = {
            "Content-Type": "application/json",
            "Idempotency-Key": str(uuid.uuid4()),
            "Cookie": self.cookie,
        }
        url = f"{os.environ['URL'].rstrip('/')}/_calls/{export}"
        request = urllib.request.Request(url, json.dumps(arguments).encode(), headers)
        started = time.monotonic()
        try:
            with urllib.request.urlopen(request, timeout=30) as reply:
                self.cookie = reply.headers.get("Set-Cookie", self.cookie).split(";")[0]
                body = reply.read()
        finally:
            slowest[export] = max(slowest.get(export, 0), time.monotonic() - started)
        return json.loads(body or "null")

    def join(self, trip, code):
        offer = self.call("joining/invitation", id=trip, code=code)["entry"]["open"]
        self.call("joining/join", id=trip, code=code, seen=offer["terms"])


def refusal(call):
    """Returns the status with which a call is refused, or None if it isn't."""
    try:
        call()
    except urllib.error.HTTPError as error:
        return error.code


def logged(pattern):
    for _ in range(1000):
        with open("server.log") as log:
            if found := re.search(pattern, log.read(), re.DOTALL):
                return found[1]
        time.sleep(0.02)
    raise TimeoutError(f"the server didn't log {pattern}")


@contextlib.contextmanager
def serving():
    settings = dict(os.environ, SMTP="log", DATA="data")
    with open("server.log", "w") as log:
        server = subprocess.Popen([os.environ["PROGRAM"]], env=settings, stdout=log, stderr=log)
    try:
        logged(r"ready (\d+)")
        yield
    finally:
        server.terminate()
        server.wait()
