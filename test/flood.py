#!/usr/bin/env python3
"""Has one member flood some challenges with the costliest entries, and times what another then does.
The argument is how many challenges. With just one it takes too long for the gate (slow/flood.sh)."""
import sys, timeit
from club import PROMISE, Member, costly_material, host_challenge, with_server

FLOOD = 1_000
CHALLENGES = int(sys.argv[1]) if sys.argv[1:] else 10


def seconds_for(call):
    """Takes the best of three, since the machine may be busy."""
    return min(timeit.repeat(call, number=1, repeat=3))


def play():
    host, author, bystander = (Member(f"potter{n}") for n in range(3))
    challenges = [host_challenge(host, map(costly_material, range(30))) for _ in range(CHALLENGES)]
    replacements = map(costly_material, range(30, 2 * FLOOD))

    def enter(member, challenge=challenges[0]):
        """These differ in just one material, so telling them apart takes as long as it can."""
        swap = {"material": costly_material(29), "replacement": next(replacements)}
        member.call("entries/enter", id=challenge, parent=0, entry={"tweak": {"swap": swap}, "promise": PROMISE})

    for n in range(FLOOD):
        enter(author, challenges[n % CHALLENGES])

    for what, call in [("front page", lambda: bystander.call("lobby/list")), ("entry", lambda: enter(bystander))]:
        seconds = seconds_for(call)
        assert seconds < 1, f"After {FLOOD} entries by one member, another's {what} took {seconds:.1f} s."


with_server(play)
