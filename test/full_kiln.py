#!/usr/bin/env python3
"""Gives one member the most loads, each with the most tiles, from one long line of the costliest
entries. It moves a whole load, unloads them all with the longest notes, and times each kind of
call."""
import time
from club import AWARD, PROMISE, Member, costly_material, host_challenge, with_server

LOADS, TILES = 10, 40
LONGEST = {**PROMISE, "name": "🏺" * 60, "effect": "🏺" * 240}
best_times = {}


def timed(member, export, **arguments):
    start = time.monotonic()
    reply = member.call(export, **arguments)
    seconds = time.monotonic() - start
    best_times[export] = min(seconds, best_times.get(export, seconds))
    return reply


def play():
    host, author, tester = (Member(f"potter{n}") for n in range(3))
    challenge = host_challenge(host, map(costly_material, range(30)))
    for parent in range(LOADS * TILES):
        entry = {"tweak": {"schedule": f"Hold for {parent} minutes"}, "promise": LONGEST}
        author.call("entries/enter", id=challenge, parent=parent, entry=entry)

    new_load = {"details": {"name": "🏺" * 60, "batch": 100_000}, "cone": 6, "atmosphere": "oxidation"}
    loads = [tester.call("loads/start", load=new_load) for _ in range(LOADS)]

    def fill(load, first_tile):
        fits = timed(tester, "loading/what_fits", load_id=load)
        for tile, it in enumerate(fits[:TILES], first_tile):
            number = it["card"]["number"]
            assert timed(tester, "loading/add", load_id=load, id=challenge, number=number, promise=LONGEST) == tile

    for load in loads[:-1]:
        fill(load, 1)
    for tile in range(TILES, 0, -1):
        offers = timed(tester, "moving/targets", load_id=loads[0], number=tile)
        assert len(offers) == LOADS - 1
        assert [it["load"]["id"] for it in offers if not it.get("refusal")] == [loads[-1]]
        timed(tester, "moving/move", load_id=loads[0], number=tile, target_id=loads[-1])
    fill(loads[0], TILES + 1)

    assert tester.call("loading/what_fits", load_id=loads[0]) == []
    for load in loads:
        first = TILES + 1 if load == loads[0] else 1
        marks = [{"number": n, "outcome": "success", "notes": "🏺" * 2_000} for n in range(first, first + TILES)]
        assert len(timed(tester, "loads/mine")) == LOADS
        assert len(timed(tester, "loading/places", id=challenge)) == LOADS * TILES
        assert "on_load" in timed(tester, "loading/options", id=challenge, number=LOADS * TILES)
        assert [it["reasons"] for it in timed(tester, "tiles/get", load_id=load)["tiles"]] == [[]] * TILES
        timed(tester, "unloading/unload", load_id=load, results={"clay": "🏺" * 60, "marks": marks})

    cards = host.call("board/get", id=challenge)["cards"]
    assert [card["points"]["earned"] for card in cards[1:]] == [AWARD] * (LOADS * TILES)

    # These are each call's best, since the machine may be busy.
    for export, seconds in best_times.items():
        print(f"{export} took {seconds:.3f} s.")
        assert seconds < 1


with_server(play)
