#!/usr/bin/env python3
"""Fills the built server with a busy club's contests, and checks every recipe's points against a
model of its own. It also sends a photo of the largest size that's allowed, and has one member flood
a challenge with the costliest entries."""
import json, os, pathlib, random, re, struct, subprocess, time, timeit, urllib.request, uuid
from concurrent.futures import ThreadPoolExecutor

MEMBERS, CHALLENGES, ENTRIES, AWARD = 4, 10, 150, 99
FLOOD = 1_000
MAX_PHOTO_BYTES = 10_000_000
PROMISE = {"name": "Jade", "effect": "Green", "color": "#78aa96", "surface": "glossy"}
URL, LOG = os.environ["URL"].rstrip("/"), pathlib.Path("server.log")


def wait_for_log(pattern, since=0):
    for _ in range(600):
        if found := re.search(pattern, LOG.read_text()[since:]):
            return found
        time.sleep(0.05)
    raise TimeoutError(f"{pattern} isn't in the log: {LOG.read_text()[since:]}")


class Member:
    def __init__(self, name):
        self.cookie = ""
        since = len(LOG.read_text())
        account = {"name": name, "email": f"{name}@example.com", "password": "a long test password"}
        self.call("account/join", **account, code=None)
        self.call("account/join", **account, code=wait_for_log(r"mail: +([\w-]+)\n", since)[1])

    def request(self, path, body=None, content_type="application/json"):
        headers = {"content-type": content_type, "origin": URL, "cookie": self.cookie,
                   "idempotency-key": str(uuid.uuid4())}
        with urllib.request.urlopen(urllib.request.Request(URL + path, body, headers), timeout=60) as reply:
            self.cookie = reply.headers.get("set-cookie", self.cookie).split(";")[0]
            return reply.read()

    def call(self, export, **arguments):
        return json.loads(self.request(f"/_calls/{export}", json.dumps(arguments).encode()) or "null")


def host_challenge(host, material=lambda n: f"Material {n}"):
    ingredients = [{"material": material(n), "amount": 3} for n in range(30)]
    return host.call("challenges/host", challenge={
        "terms": {"title": "Celadon", "brief": "", "closes_at": "2999-01-01T00:00:00Z"},
        "award": AWARD,
        "promise": PROMISE,
        "formula": {"ingredients": ingredients, "cone": 6, "atmosphere": "oxidation",
                    "application": "Dip", "schedule": "Slow"},
    })


def play_challenge(members, seed):
    dice, challenge = random.Random(seed), host_challenge(members[0])
    parents, kept = [None], [0] * (ENTRIES + 1)
    for number in range(1, ENTRIES + 1):
        author = dice.choice(members[1:])
        parents.append(dice.choice([number - 1, dice.randrange(number)]))
        entry = {"tweak": {"schedule": f"Hold for {number} minutes"}, "promise": PROMISE}
        assert author.call("entries/enter", id=challenge, parent=parents[-1], entry=entry) == number
        for tester in (member for member in members if member is not author):
            findings = {"outcome": dice.choice(["success", "miss"]), "clay": "", "notes": "n" * 300}
            tester.call("reports/file", id=challenge, number=number, promise=PROMISE, findings=findings)
            if findings["outcome"] == "success":
                pass_up(parents, kept, number, AWARD)

    cards = members[0].call("board/get", id=challenge)["cards"]
    assert [card["points"]["kept"] for card in cards] == kept
    return challenge


def pass_up(parents, kept, recipe, points):
    kept[recipe] += points
    if parents[recipe] is not None:
        kept[recipe] -= points // 2
        pass_up(parents, kept, parents[recipe], points // 2)


def send_largest_photo(tester, challenge):
    size = MAX_PHOTO_BYTES - 32
    png = b"\x89PNG\r\n\x1a\n" + struct.pack(f">I4s{size}xII4sI", size, b"IDAT", 0, 0, b"IEND", 0)
    arguments = json.dumps({"id": challenge, "number": 1, "photo": 1}).encode()
    body = (b'--edge\r\nContent-Disposition: form-data; name="arguments"\r\n\r\n' + arguments
            + b'\r\n--edge\r\nContent-Disposition: form-data; name="photo"; filename="a.png"\r\n\r\n'
            + png + b"\r\n--edge--\r\n")
    tester.request("/_calls/photos/set", body, "multipart/form-data; boundary=edge")
    firings = tester.call("recipes/get", id=challenge, number=1)["firings"]
    [photo_id] = [firing["photo_id"] for firing in firings if firing.get("photo_id")]
    assert tester.request(f"/photos/{photo_id}") == png


def costly_material(n):
    """A name of the greatest length, in a letter that's slow to compare without its capitals."""
    return f"{n:ᾏ>60}"


def seconds_for(member, export, **arguments):
    """Takes the best of three, since the machine may be busy."""
    return min(timeit.repeat(lambda: member.call(export, **arguments), number=1, repeat=3))


def flood(host, author, bystander):
    challenge = host_challenge(host, costly_material)
    swap = {"material": costly_material(29), "replacement": costly_material(30)}
    for _ in range(FLOOD):
        author.call("entries/enter", id=challenge, parent=0, entry={"tweak": {"swap": swap}, "promise": PROMISE})

    seconds = seconds_for(bystander, "lobby/list")
    assert seconds < 1, f"After {FLOOD} entries by one member, another's front page took {seconds:.1f} s."


def play():
    wait_for_log("ready")
    members = [Member(f"potter{n}") for n in range(MEMBERS)]
    with ThreadPoolExecutor(4) as pool:
        challenges = list(pool.map(lambda seed: play_challenge(members, seed), range(CHALLENGES)))

    send_largest_photo(members[0], challenges[0])
    start = time.monotonic()
    assert [it["entries"] for it in members[1].call("lobby/list")] == [ENTRIES] * CHALLENGES
    print(f"Listing the challenges took {time.monotonic() - start:.3f} s.")
    flood(*members[:3])


settings = {**os.environ, "SMTP": "log", "DATA": "data", "DAILY_ENTRIES": "10000", "DAILY_CHALLENGES": "100"}
with LOG.open("w") as log:
    with subprocess.Popen([os.environ["PROGRAM"]], env=settings, stdout=log, stderr=log) as server:
        try:
            play()
        finally:
            server.terminate()
