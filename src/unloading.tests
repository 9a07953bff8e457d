import tasks
import test_tabs { BrowserTab, css }
import server/scenarios { wait }
import ../share/tweak { adding }
import ./loading
import ./main { play }
import ./tiles
import ./recipes
import ./helpers/requests {
  accepting, adding_photo, adding_tile, answer, closing, deleting, deleting_load, entering,
  findings_on, kept, reporting, revising, rewording, striking, unloading_tiles, withdrawing,
}
import ./helpers/screens { choose, on_form, refusal, totals, weighed, wordings }
import ./helpers/setups { Club, loaded_club }

fn waiting(club: Club) -> List<Int> {
  club.cy.send(Server.tiles.get(club.friday)).tiles
    .filter(it => it.card.may_test)
    .map(it => it.number)
}

test "unloading files a report for each tile that has an outcome, once" with scenarios {
  play(() => {
    club = loaded_club()
    Club { celadon, friday, cy, .. } = club
    marks: List<Mark> = [
      Mark { number: 1, outcome: :success, notes: "Streaky" },
      Mark { number: 2, outcome: :success, notes: "" },
      Mark { number: 3, outcome: none, notes: "Still hot" },
    ]
    call = Server.unloading.unload(friday, Unloading { clay: "Porcelain", marks })
    cy.send(call)
    expect kept(club.hana, celadon) == [75, 75, 50, 0, 0, 0] and waiting(club) == [3]
    expect cy.send(Server.recipes.get(celadon, 1)).firings.map(it => (it.tester, it.findings))
      == [("cy", Findings { outcome: :success, clay: "Porcelain", notes: "Streaky" })]

    expect answer(cy, call)
      == "Nothing was filed. Tile 1: You've already reported on this entry. Tile 2: You've already reported on this entry."
    expect kept(club.hana, celadon) == [75, 75, 50, 0, 0, 0]

    cy.send(deleting(celadon, 2))
    expect waiting(club) == [2, 3]
    cy.send(deleting_load(cy, friday))
    expect kept(club.hana, celadon) == [50, 50, 0, 0, 0, 0]
  })
}

test "an unloaded report can be changed, given a photo and struck" with scenarios {
  play(() => {
    Club { celadon, friday, hana, cy, .. } = loaded_club()
    cy.send(unloading_tiles(friday, [1]))
    expect cy.send(revising(celadon, 1)).outcome is :miss
    cy.send(adding_photo(celadon))
    hana.send(striking(hana, celadon))
    expect answer(cy, unloading_tiles(friday, [1])).ends_with("already reported on this entry.")
  })
}

test "a form with no outcomes is refused, as is one that has a tile twice" with scenarios {
  play(() => {
    club = loaded_club()
    Club { friday, cy, .. } = club
    blank = Unloading {
      clay: "Porcelain",
      marks: [Mark { number: 1, outcome: none, notes: "Hot" }],
    }

    for call in [unloading_tiles(friday, []), Server.unloading.unload(friday, blank)] {
      expect answer(cy, call) == "Choose an outcome for at least one tile."
    }

    expect answer(cy, unloading_tiles(friday, [1, 1])).starts_with("Nothing was filed. Tile 1:")
    expect waiting(club) == [1, 2, 3]
  })
}

test "a removed tile's number reports on nothing, even if its entry is added again" with scenarios {
  play(() => {
    club = loaded_club()
    Club { celadon, friday, cy, .. } = club
    cy.send(Server.loading.remove(friday, 2))
    _ = cy.send(adding_tile(friday, celadon, 2, "Milky blue"))
    expect answer(cy, unloading_tiles(friday, [1, 2]))
      == "Nothing was filed. Tile 2: It isn't on this load."
    expect waiting(club) == [1, 3, 4]
  })
}

const withdrawn_and_closed =
  "Nothing was filed. Tile 1: This entry has been withdrawn. Tile 3: This challenge has closed."

test "if any report can't be filed none is, and the refusal names each such tile" with scenarios {
  play(() => {
    club = loaded_club()
    Club { celadon, woodash, friday, hana, cy, .. } = club
    hana.send(withdrawing(celadon, 1, "Rutile", "Runs off the pot"))
    hana.send(closing(hana, woodash))
    expect answer(cy, unloading_tiles(friday, [1, 2, 3])) == withdrawn_and_closed
    expect kept(hana, celadon) == [0, 0, 0, 0, 0, 0] and waiting(club) == [2]
    cy.send(unloading_tiles(friday, [2]))
    expect kept(hana, celadon) == [25, 25, 50, 0, 0, 0]
  })
}

const reworded =
  "Nothing was filed. Tile 2: Its promise has been reworded, and you haven't accepted that."

test "each rewording has to be accepted before its tile is unloaded" with scenarios {
  play(() => {
    club = loaded_club()
    Club { friday, cy, .. } = club
    _ = club.bo.send(rewording(club.celadon, 2, "Milky blue", "Any blue"))
    expect answer(cy, unloading_tiles(friday, [1, 2])) == reworded
    cy.send(accepting(friday, 2, "Any blue"))
    _ = club.bo.send(rewording(club.celadon, 2, "Any blue", "Milky blue"))
    expect answer(cy, unloading_tiles(friday, [1, 2])) == reworded
    _ = club.bo.send(rewording(club.celadon, 2, "Milky blue", "Any color"))
    expect cy.send(accepting(friday, 2, "Any blue")) fails e and e.code == "changed_elsewhere"
    expect answer(cy, unloading_tiles(friday, [1, 2])) == reworded
      and kept(club.hana, club.celadon) == [0, 0, 0, 0, 0, 0]
    cy.send(accepting(friday, 2, "Any color"))
    cy.send(unloading_tiles(friday, [1, 2]))
    expect kept(club.hana, club.celadon) == [75, 75, 50, 0, 0, 0]
  })
}

test "an unloading that races a report, or a rewording, is filed whole or not at all"
    with scenarios {
  play(() => {
    club = loaded_club()
    Club { celadon, friday, bo, cy, .. } = club
    simulate(only: [], () => {
      [is_unloaded, is_reported, is_reworded] = tasks.map_index(3, i => match i {
        0 => answer(cy, unloading_tiles(friday, [1, 2, 3])) == "accepted"
        1 => answer(cy, reporting(celadon, 1, "Rutile")) == "accepted"
        else => answer(bo, rewording(celadon, 2, "Milky blue", "Any blue")) == "accepted"
      }) else panic("there were three calls")

      expect is_reported != is_unloaded and is_reworded != is_unloaded
      expect waiting(club).size == if is_unloaded { 0 } else { 2 }
    })
  })
}

test "an unloading is filed whole or not at all, even if the server crashes or its disk fails"
    with scenarios {
  play(() => {
    club = loaded_club()
    same_call = club.cy.with_header("idempotency-key", "first")
    _ = simulate(() => same_call.post_call(unloading_tiles(club.friday, [1, 2, 3])))
    expect waiting(club).size is 0 | 3
    same_call.send(unloading_tiles(club.friday, [1, 2, 3]))
    expect kept(club.hana, club.celadon) == [75, 75, 50, 0, 0, 0] and waiting(club).is_empty()
  })
}

// ## Through the page

const accept_blue = "Accept the new promise for tile 2"

test "a load shows both wordings of a promise, and its owner accepts the new one"
    with scenarios, test_tabs {
  set_time_limit(120s)
  play(() => {
    club = loaded_club()
    tab = club.cy.open_tab("/bench/loads/{club.friday}")
    expect wordings(tab).is_empty()
    _ = club.bo.send(rewording(club.celadon, 2, "Milky blue", "Any blue"))
    wait(3s)
    first: Text = "When you loaded it Milky blue, glossy: “Comes out Milky blue”"
    expect wordings(tab) == [first, "Now Any blue, glossy: “Comes out Any blue”"]
    tab.click(accept_blue)
    expect wordings(tab)
      == [first, "Now, which you've accepted Any blue, glossy: “Comes out Any blue”"]
    expect not tab.is_visible(accept_blue)

    _ = club.bo.send(rewording(club.celadon, 2, "Any blue", "Any color"))
    wait(3s)
    expect wordings(tab) == [
      first,
      "What you last accepted Any blue, glossy: “Comes out Any blue”",
      "Now Any color, glossy: “Comes out Any color”",
    ]
    tab.click(accept_blue)
    expect answer(club.cy, unloading_tiles(club.friday, [1, 2])) == "accepted"
  })
}

fn open_form(club: Club) -> BrowserTab {
  tab = club.cy.open_tab("/bench/loads/{club.friday}")
  tab.resize(390, 800)
  tab.click("Unload")
  tab.type("Clay body", "Porcelain")
  tab
}

test "a member unloads some tiles, and then the rest" with scenarios, test_tabs {
  set_time_limit(120s)
  play(() => {
    club = loaded_club()
    tab = open_form(club)
    tab.click("File my reports")
    expect refusal(tab) == "Choose an outcome for at least one tile."
    expect tab.texts(css(".outcomes label:has(:checked)")) == ["Not yet", "Not yet", "Not yet"]
    for number in [1, 2, 3] { choose(tab, number) }
    choose(tab, 3, "Not yet")
    expect tab.texts(css(".outcomes label:has(:checked)"))
      == ["Got the effect", "Got the effect", "Not yet"]
    tab.type("Notes on tile 1", "Streaky")
    tab.type("Notes on tile 3", "Still hot")
    tab.click("File my reports")
    expect kept(club.hana, club.celadon) == [75, 75, 50, 0, 0, 0] and on_form(tab) == ["Tile 3"]
    expect tab.texts(css(".outcomes label:has(:checked)")) == ["Not yet"]
    expect findings_on(club.cy, club.celadon, 1)
      == [Findings { outcome: :success, clay: "Porcelain", notes: "Streaky" }]

    tab.click("Sheet")
    expect weighed(tab) == ["Tile 3"] and totals(tab) == ["Ash 120.00", "silica 80.00"]
    tab.click("Unload")
    choose(tab, 3, "Didn't get it")
    tab.click("File my reports")
    expect findings_on(club.cy, club.woodash, 1)
      == [Findings { outcome: :miss, clay: "Porcelain", notes: "Still hot" }]
    expect tab.is_visible("No tile is waiting for a report.") and on_form(tab).is_empty()

    club.cy.send(deleting(club.celadon, 2))
    wait(3s)
    expect on_form(tab) == ["Tile 2"]
    tab.click("File my reports")
    expect refusal(tab) == "Choose an outcome for at least one tile."
  })
}

test "a refused form keeps what was typed, and the rest is sent without retyping"
    with scenarios, test_tabs {
  set_time_limit(120s)
  play(() => {
    club = loaded_club()
    tab = open_form(club)
    for number in [1, 2, 3] { choose(tab, number) }
    tab.type("Notes on tile 2", "Milky indeed")
    club.hana.send(withdrawing(club.celadon, 1, "Rutile", "Runs off the pot"))
    club.hana.send(closing(club.hana, club.woodash))

    // The page may or may not have heard of those yet.
    match each("at once", "later", "after a reload") {
      "at once" => {}
      "later" => wait(3s)
      else => tab.reload()
    }

    tab.click("File my reports")
    expect refusal(tab) == withdrawn_and_closed
      and kept(club.hana, club.celadon) == [0, 0, 0, 0, 0, 0]
    expect tab.texts(css(".mark .alert"))
      == ["Withdrawn by hana: Runs off the pot", "Its challenge has closed."]
    tab.click("Sheet")
    expect weighed(tab) == ["Tile 2"] and not tab.is_visible("File my reports")
    tab.click("Unload")
    tab.click("Leave out tiles 1 and 3")
    expect on_form(tab) == ["Tile 2"]
    tab.click("File my reports")
    expect kept(club.hana, club.celadon) == [25, 25, 50, 0, 0, 0]
    expect findings_on(club.cy, club.celadon, 2)
      == [Findings { outcome: :success, clay: "Porcelain", notes: "Milky indeed" }]
  })
}

test "a form that reports on a removed tile is refused, and a new tile joins it"
    with scenarios, test_tabs {
  set_time_limit(120s)
  play(() => {
    club = loaded_club()
    Club { celadon, friday, cy, .. } = club
    tab = open_form(club)
    for number in [1, 2] { choose(tab, number) }
    cy.send(Server.loading.remove(friday, 2))
    _ = cy.send(adding_tile(friday, celadon, 2, "Milky blue"))
    if each(false, true) { tab.reload() } else { wait(3s) }
    tab.click("File my reports")
    expect refusal(tab) == "Nothing was filed. Tile 2: It isn't on this load."
    expect tab.is_visible("Tile 2 has been removed from this load.")
    tab.click("Leave out tile 2")
    expect on_form(tab) == ["Tile 1", "Tile 3", "Tile 4"]
    tab.click("File my reports")
    expect waiting(club) == [3, 4]
  })
}

test "a new promise is accepted on the form, which is filed once even if the reply is lost"
    with scenarios, test_tabs {
  set_time_limit(120s)
  play(() => {
    club = loaded_club()
    tab = open_form(club)
    for number in [1, 2] { choose(tab, number) }
    _ = club.bo.send(rewording(club.celadon, 2, "Milky blue", "Any blue"))
    tab.click("File my reports")
    expect refusal(tab) == reworded and wordings(tab).size == 2
    expect tab.is_visible("Leave out tile 2")
    tab.click(accept_blue)
    expect not tab.is_visible("Leave out tile 2")
    tab.set_network(:lost_reply(1))
    tab.click("File my reports")
    wait(45s)
    expect kept(club.hana, club.celadon) == [75, 75, 50, 0, 0, 0]
      and on_form(tab) == ["Tile 3"]
      and refusal(tab) == ""
  })
}

test "an outcome that was chosen for a passing wording isn't filed for the accepted one"
    with scenarios, test_tabs {
  set_time_limit(120s)
  play(() => {
    club = loaded_club()
    _ = club.bo.send(rewording(club.celadon, 2, "Milky blue", "Any blue"))
    tab = open_form(club)
    choose(tab, 2)
    _ = club.bo.send(rewording(club.celadon, 2, "Any blue", "Milky blue"))
    match each("at once", "later", "after a reload") {
      "at once" => {}
      "later" => wait(3s)
      else => tab.reload()
    }

    tab.click("File my reports")
    expect refusal(tab) == "Nothing was filed. Tile 2: Its promise has changed since you chose."
    expect waiting(club) == [1, 2, 3] and tab.has_text(css("#mark-2"), "promise has changed")
    if each(false, true) { choose(tab, 2) } else { tab.click("Keep my answer") }
    tab.click("File my reports")
    expect waiting(club) == [1, 3]
  })
}

test "an outcome that was chosen for a new wording is filed once that's accepted"
    with scenarios, test_tabs {
  set_time_limit(120s)
  play(() => {
    club = loaded_club()
    _ = club.bo.send(rewording(club.celadon, 2, "Milky blue", "Any blue"))
    tab = open_form(club)
    choose(tab, 2)
    tab.click(accept_blue)
    tab.click("File my reports")
    expect waiting(club) == [1, 3]
  })
}

const milky = Findings { outcome: :success, clay: "Porcelain", notes: "Milky" }

test "accepting confirms an outcome that was chosen for the wording accepted before"
    with scenarios, test_tabs {
  set_time_limit(120s)
  play(() => {
    club = loaded_club()
    tab = open_form(club)
    choose(tab, 2)
    tab.type("Notes on tile 2", "Milky")
    tab.click("My bench")
    _ = club.bo.send(rewording(club.celadon, 2, "Milky blue", "Gold"))
    tab.back()
    tab.click("File my reports")
    expect refusal(tab) == reworded
    tab.click(accept_blue)
    expect not tab.is_visible("Keep my answer")
    tab.click("File my reports")
    expect findings_on(club.cy, club.celadon, 2) == [milky]
  })
}

test "accepting doesn't confirm an outcome that was chosen for a wording never accepted"
    with scenarios, test_tabs {
  set_time_limit(120s)
  play(() => {
    club = loaded_club()
    _ = club.bo.send(rewording(club.celadon, 2, "Milky blue", "Any blue"))
    tab = open_form(club)
    choose(tab, 2)
    tab.type("Notes on tile 2", "Milky")
    _ = club.bo.send(rewording(club.celadon, 2, "Any blue", "Gold"))
    tab.reload()
    expect not tab.is_visible("Keep my answer")
    tab.click(accept_blue)
    tab.click("File my reports")
    expect refusal(tab) == "Nothing was filed. Tile 2: Its promise has changed since you chose."
    expect wordings(tab).has("When you chose Any blue, glossy: “Comes out Any blue”")
    tab.click("Keep my answer")
    tab.click("File my reports")
    expect findings_on(club.cy, club.celadon, 2) == [milky]
  })
}

test "each of a load's views fits a phone, and an outcome is large enough for a thumb"
    with scenarios, test_tabs {
  set_time_limit(120s)
  play(() => {
    club = loaded_club()
    _ = club.bo.send(entering(club.celadon, 0, "W".repeat(60), adding("W".repeat(60))))
    _ = club.bo.send(entering(club.celadon, 0, "M".repeat(60), adding("M".repeat(60))))
    _ = club.cy.send(adding_tile(club.friday, club.celadon, 6, "W".repeat(60)))
    _ = club.bo.send(rewording(club.celadon, 2, "Milky blue", "B".repeat(60)))
    tab = open_form(club)
    tab.resize(340, 700)
    for view in ["Tiles", "What fits", "Sheet", "Unload"] {
      tab.click(view)
      expect not tab.overflows_horizontally(css("html"))
    }

    expect tab.bounding_boxes(css(".outcomes label")).all(box => min(box.width, box.height) >= 44.0)
  })
}
