"""What the scripts share: running the built server, and calling it as a member."""
import json, os, pathlib, re, subprocess, time, urllib.request, uuid

AWARD = 99
PROMISE = {"name": "Jade", "effect": "Green", "color": "#78aa96", "surface": "glossy"}
URL, LOG = os.environ["URL"].rstrip("/"), pathlib.Path("server.log")


def wait_for_log(pattern, since=0):
    for _ in range(600):
        if found := re.search(pattern, LOG.read_text()[since:]):
            return found
        time.sleep(0.05)
    raise TimeoutError(f"{pattern} isn't in the log: {LOG.read_text()[since:]}")


class Member:
    def __init__(self, name):
        self.cookie = ""
        since = len(LOG.read_text())
        account = {"name": name, "email": f"{name}@example.com", "password": "a long test password"}
        self.call("account/join", **account, code=None)
        self.call("account/join", **account, code=wait_for_log(r"mail: +([\w-]+)\n", since)[1])

    def request(self, path, body=None, content_type="application/json"):
        headers = {"content-type": content_type, "origin": URL, "cookie": self.cookie,
                   "idempotency-key": str(uuid.uuid4())}
        with urllib.request.urlopen(urllib.request.Request(URL + path, body, headers), timeout=60) as reply:
            self.cookie = reply.headers.get("set-cookie", self.cookie).split(";")[0]
            return reply.read()

    def call(self, export, **arguments):
        return json.loads(self.request(f"/_calls/{export}", json.dumps(arguments).encode()) or "null")


def costly_material(n):
    """A name of the greatest length, in a letter that's slow to compare without its capitals."""
    return f"{n:ᾏ>60}"


def host_challenge(host, materials):
    """The starting recipe has 30 parts of each material that's named."""
    ingredients = [{"material": name, "amount": 30} for name in materials]
    return host.call("challenges/host", challenge={
        "terms": {"title": "Celadon", "brief": "", "closes_at": "2999-01-01T00:00:00Z"},
        "award": AWARD,
        "promise": PROMISE,
        "formula": {"ingredients": ingredients, "cone": 6, "atmosphere": "oxidation",
                    "application": "Dip", "schedule": "Slow"},
    })


def with_server(play):
    settings = {**os.environ, "SMTP": "log", "DATA": "data", "DAILY_ENTRIES": "10000", "DAILY_CHALLENGES": "100"}
    with LOG.open("w") as log:
        with subprocess.Popen([os.environ["PROGRAM"]], env=settings, stdout=log, stderr=log) as server:
            try:
                wait_for_log("ready")
                play()
            finally:
                server.terminate()
