#!/usr/bin/env python3
"""Fills the built server with a busy club's contests, and checks every recipe's points against a
model of its own. It also sends a photo of the largest size that's allowed."""
import json, random, struct, time
from concurrent.futures import ThreadPoolExecutor
from club import AWARD, PROMISE, Member, host_challenge, with_server

MEMBERS, CHALLENGES, ENTRIES = 4, 10, 150
MAX_PHOTO_BYTES = 10_000_000


def play_challenge(members, seed):
    dice, challenge = random.Random(seed), host_challenge(members[0], [f"Material {n}" for n in range(30)])
    parents, kept = [None], [0] * (ENTRIES + 1)
    for number in range(1, ENTRIES + 1):
        author = dice.choice(members[1:])
        parents.append(dice.choice([number - 1, dice.randrange(number)]))
        entry = {"tweak": {"schedule": f"Hold for {number} minutes"}, "promise": PROMISE}
        assert author.call("entries/enter", id=challenge, parent=parents[-1], entry=entry) == number
        for tester in (member for member in members if member is not author):
            findings = {"outcome": dice.choice(["success", "miss"]), "clay": "", "notes": "n" * 300}
            tester.call("reports/file", id=challenge, number=number, promise=PROMISE, findings=findings)
            if findings["outcome"] == "success":
                pass_up(parents, kept, number, AWARD)

    cards = members[0].call("board/get", id=challenge)["cards"]
    assert [card["points"]["kept"] for card in cards] == kept
    return challenge


def pass_up(parents, kept, recipe, points):
    kept[recipe] += points
    if parents[recipe] is not None:
        kept[recipe] -= points // 2
        pass_up(parents, kept, parents[recipe], points // 2)


def send_largest_photo(tester, challenge):
    size = MAX_PHOTO_BYTES - 32
    png = b"\x89PNG\r\n\x1a\n" + struct.pack(f">I4s{size}xII4sI", size, b"IDAT", 0, 0, b"IEND", 0)
    arguments = json.dumps({"id": challenge, "number": 1, "photo": 1}).encode()
    body = (b'--edge\r\nContent-Disposition: form-data; name="arguments"\r\n\r\n' + arguments
            + b'\r\n--edge\r\nContent-Disposition: form-data; name="photo"; filename="a.png"\r\n\r\n'
            + png + b"\r\n--edge--\r\n")
    tester.request("/_calls/photos/set", body, "multipart/form-data; boundary=edge")
    firings = tester.call("recipes/get", id=challenge, number=1)["firings"]
    [photo_id] = [firing["photo_id"] for firing in firings if firing.get("photo_id")]
    assert tester.request(f"/photos/{photo_id}") == png


def play():
    members = [Member(f"potter{n}") for n in range(MEMBERS)]
    with ThreadPoolExecutor(4) as pool:
        challenges = list(pool.map(lambda seed: play_challenge(members, seed), range(CHALLENGES)))

    send_largest_photo(members[0], challenges[0])
    start = time.monotonic()
    assert [it["entries"] for it in members[1].call("lobby/list")] == [ENTRIES] * CHALLENGES
    print(f"Listing the challenges took {time.monotonic() - start:.3f} s.")


with_server(play)
