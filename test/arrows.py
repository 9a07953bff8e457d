#!/usr/bin/env python3
"""Measures where each character of a change is drawn, since its text can be right while it reads backwards."""
import json, random, unicodedata
import chromium
from club import PROMISE, Member, host_challenge, with_server

# Gives each character that takes up room, with where its middle is, for each match that has an arrow.
MEASURE = """[...document.querySelectorAll(%s)].filter(it => it.textContent.includes("→")).map(element => {
  const found = [], nodes = document.createTreeWalker(element, NodeFilter.SHOW_TEXT), range = new Range()
  while (nodes.nextNode()) for (const match of nodes.currentNode.data.matchAll(/[^\\s\\p{C}]/gu)) {
    range.setStart(nodes.currentNode, match.index)
    range.setEnd(nodes.currentNode, match.index + match[0].length)
    const box = range.getBoundingClientRect()
    if (box.width > 0) found.push([match[0], box.x + box.width / 2])
  }
  return found
})"""


def check_arrows(tab, path, selector, count):
    """Whatever comes before an arrow has to be drawn to its left, and the rest to its right."""
    tab.visit(path)
    # A long list is drawn a part at a time.
    changes = tab.wait_for(MEASURE % json.dumps(selector), lambda found: len(found) == count)
    for characters in changes:
        text = "".join(character for character, _ in characters)
        drawn = "".join(character for character, _ in sorted(characters, key=lambda it: it[1]))
        assert sorted(drawn.partition("→")[0]) == sorted(text.partition("→")[0]), f"{text!a} is drawn as {drawn!a}"
        assert ("30→25" in drawn) == ("30→25" in text), f"{text!a} is drawn as {drawn!a}"


def enter_changes(host, author, lowered, swaps):
    """Returns the path of a challenge whose entries lower these materials from 30 to 25, and make these swaps."""
    materials = list(dict.fromkeys(lowered + [old for old, _ in swaps]))
    challenge = host_challenge(host, materials)
    tweaks = [{"adjust": {"material": name, "amount": 25}} for name in lowered]
    tweaks += [{"swap": {"material": old, "replacement": new}} for old, new in swaps]
    for tweak in tweaks:
        author.call("entries/enter", id=challenge, parent=0, entry={"tweak": tweak, "promise": PROMISE})
    return f"/challenges/{challenge}"


def odd_names():
    """Short names with something of each script that runs from right to left, and each character that steers text."""
    by_script, steering = {}, list("\u200e\u200f\u061c")
    for character in map(chr, range(0x110000)):
        kind = unicodedata.bidirectional(character)
        if kind in ("R", "AL", "AN"):
            by_script.setdefault((kind, ord(character) >> 7), character)
        elif kind in ("LRE", "RLE", "LRO", "RLO", "PDF", "LRI", "RLI", "FSI", "PDI", "B", "S"):
            steering.append(character)

    # The number keeps a name from reading like another.
    dice, letters = random.Random(1), list(by_script.values())
    names = letters + [f"{c}ש" for c in steering] + [f"ש{c}ש" for c in steering] + [f"a{c}" for c in steering]
    names += ["".join(dice.choices(dice.sample(letters, 3) + dice.sample(steering, 3) + list("a7 ()"), k=5)) for _ in range(90)]
    return [f"{n}{name}" if n % 3 else f"{name}{n}" for n, name in enumerate(names)]


def check_any_script(tab, host, author):
    names = odd_names()
    for at in range(0, len(names), 30):
        lowered = names[at:at + 30]
        swaps = [(old, names[(at + 60 + n) % len(names)]) for n, old in enumerate(lowered)]
        path = enter_changes(host, author, lowered, swaps)
        check_arrows(tab, path, ".node a > span", 2 * len(lowered))
        check_arrows(tab, f"{path}/recipes/0", "#remixes small", 2 * len(lowered))
    check_arrows(tab, "/bench", ".my-recipes small", 2 * len(names))


def play():
    host, author = Member("hana"), Member("ann")
    with chromium.tab_of(author) as tab:
        check_any_script(tab, host, author)
        for silica, kaolin, talc in [("סיליקה", "קאולין", "טלק"), ("سيليكا", "كاولين", "تلك"), ("Silica", "Kaolin", "Talc")]:
            path = enter_changes(host, author, [silica], [(kaolin, talc)])
            for number in [1, 2]:
                check_arrows(tab, f"{path}/recipes/{number}", "hgroup p", 1)
            check_arrows(tab, path, ".node a > span", 2)
            check_arrows(tab, f"{path}?show=entries", "tbody td", 2)


chromium.skip_if_missing()
with_server(play)
