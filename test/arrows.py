#!/usr/bin/env python3
"""Measures where each character of a change is drawn, since its text can be right while it reads backwards."""
import json
import chromium
from club import PROMISE, Member, host_challenge, with_server

# Gives each character that takes up room, with where its middle is, for each match that has an arrow.
MEASURE = """[...document.querySelectorAll(%s)].filter(it => it.textContent.includes("→")).map(element => {
  const found = [], nodes = document.createTreeWalker(element, NodeFilter.SHOW_TEXT), range = new Range()
  while (nodes.nextNode()) for (const match of nodes.currentNode.data.matchAll(/[^\\s\\p{C}]/gu)) {
    range.setStart(nodes.currentNode, match.index)
    range.setEnd(nodes.currentNode, match.index + match[0].length)
    const box = range.getBoundingClientRect()
    if (box.width > 0) found.push([match[0], box.x + box.width / 2])
  }
  return found
})"""


def check_arrows(tab, path, selector, count):
    """Whatever comes before an arrow has to be drawn to its left, and the rest to its right."""
    tab.visit(path)
    changes = tab.wait_for(MEASURE % json.dumps(selector))
    assert len(changes) == count, (path, selector, len(changes))
    for characters in changes:
        text = "".join(character for character, _ in characters)
        drawn = "".join(character for character, _ in sorted(characters, key=lambda it: it[1]))
        assert sorted(drawn.partition("→")[0]) == sorted(text.partition("→")[0]), f"{text!a} is drawn as {drawn!a}"
        assert ("30→25" in drawn) == ("30→25" in text), f"{text!a} is drawn as {drawn!a}"


def enter_changes(host, author, lowered, swaps):
    """Returns the path of a challenge whose entries lower these materials from 30 to 25, and make these swaps."""
    materials = list(dict.fromkeys(lowered + [old for old, _ in swaps]))
    challenge = host_challenge(host, ingredients=[{"material": name, "amount": 30} for name in materials])
    tweaks = [{"adjust": {"material": name, "amount": 25}} for name in lowered]
    tweaks += [{"swap": {"material": old, "replacement": new}} for old, new in swaps]
    for tweak in tweaks:
        author.call("entries/enter", id=challenge, parent=0, entry={"tweak": tweak, "promise": PROMISE})
    return f"/challenges/{challenge}"


def play():
    host, author = Member("hana"), Member("ann")
    with chromium.tab_of(author) as tab:
        for silica, kaolin, talc in [("סיליקה", "קאולין", "טלק"), ("سيليكا", "كاولين", "تلك"), ("Silica", "Kaolin", "Talc")]:
            path = enter_changes(host, author, [silica], [(kaolin, talc)])
            for number in [1, 2]:
                check_arrows(tab, f"{path}/recipes/{number}", "hgroup p", 1)
            check_arrows(tab, path, ".node a > span", 2)
            check_arrows(tab, f"{path}?show=entries", "tbody td", 2)


chromium.skip_if_missing()
with_server(play)
