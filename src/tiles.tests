import calls { Seen }
import test_tabs { BrowserTab, css }
import server/scenarios { TestClient, wait }
import ../share/glaze { promise_of }
import ../share/tweak { adding }
import ./judging { striking }
import ./loading { Club, adding_tile, club, enter, loaded_club }
import ./main { play }
import ./reports { deleting, reporting }
import ./entries
import ./challenges

pub fn withdraw_rutile(judge: TestClient, id: Str) {
  judge.send(Server.entries.withdraw(id, 1, Seen.of(promise_of("Rutile")), "Runs off the pot"))
}

pub fn close(judge: TestClient, id: Str) {
  judge.send(Server.challenges.close(id, Seen.of(judge.send(Server.board.get(id)).terms)))
}

fn reasons(owner: TestClient, load_id: Str) -> List<Text> {
  tiles = owner.send(Server.tiles.get(load_id)).tiles
  expect tiles.all(tile => tile.card.may_test == tile.reasons.is_empty())
  tiles.map(tile => tile.reasons.join(" "))
}

test "a tile that isn't waiting stays on its load, with each reason" with scenarios {
  play(() => {
    Club { celadon, woodash, friday, hana, cy, .. } = loaded_club()
    cy.send(reporting(celadon, 2, "Milky blue"))
    expect reasons(cy, friday) == ["", "You've reported on it.", ""]
    cy.send(deleting(celadon, 2))
    expect reasons(cy, friday) == ["", "", ""]

    cy.send(reporting(celadon, 1, "Rutile"))
    hana.send(striking(hana, celadon))
    withdraw_rutile(hana, celadon)
    close(hana, woodash)
    expect reasons(cy, friday) == [
      "You've reported on it. Withdrawn by hana: Runs off the pot",
      "",
      "Its challenge has closed.",
    ]
  })
}

// ## Through the page

fn listed(tab: BrowserTab) -> List<Text> { tab.texts(css("#tiles .sample-heading")) }

test "a member loads tiles from the list of what fits, and removes one" with scenarios, test_tabs {
  set_time_limit(120s)
  play(() => {
    Club { celadon, friday, hana, cy, .. } = club()
    hana.send(reporting(celadon, 1, "Rutile"))
    tab = cy.open_tab("/bench/loads/{friday}")
    expect tab.has_text(css(".empty"), "no tiles yet") and tab.count(css("#deadline")) == 0
    tab.click("What fits")
    expect tab.texts(css("tbody a")) == ["Ashen", "Milky blue", "Rutile"]
    tab.click("Add Rutile")
    expect tab.is_visible("Rutile is tile 1. Write 1 on the clay.")
    tab.double_click("Add Ashen")
    expect tab.texts(css("tbody a")) == ["Milky blue"]
    tab.click("Add Milky blue")
    expect tab.is_visible("No entry fits this load right now.")

    tab.click("Tiles")
    tab.click("Remove tile 2")
    tab.click("Remove it")
    expect listed(tab)
      == ["Tile 1 Rutile Celadon #1 · by ann Remove", "Tile 3 Milky blue Celadon #2 · by bo Remove"]
    tab.click("My bench")
    expect tab.texts(css("#loads li")) == ["Friday Cone 10 reduction · 2 tiles"]
  })
}

test "a load gives its waiting tiles' soonest deadline, and warns if their schedules differ"
    with scenarios, test_tabs {
  set_time_limit(120s)
  play(() => {
    Club { celadon, woodash, friday, hana, bo, cy, .. } = loaded_club()
    tab = cy.open_tab("/bench/loads/{friday}")
    expect tab.has_text(
      css("#deadline"),
      "3 tiles are waiting. The soonest deadline is Mar 10, 2027",
    )
    expect tab.count(css("#schedules")) == 0

    // Entry 8 goes back to the first schedule, in other capitals and spacing.
    enter(bo, celadon, 0, "Slow", :schedule("Slow cool"))
    enter(bo, celadon, 6, "Talc", adding("Talc"))
    enter(bo, celadon, 7, "Natural", :schedule("NATURAL  cooling"))
    _ = cy.send(adding_tile(friday, celadon, 8, "Natural"))
    tab.reload()
    expect tab.count(css("#schedules")) == 0
    _ = cy.send(adding_tile(friday, celadon, 6, "Slow"))
    tab.reload()
    expect tab.has_text(css("#schedules"), "schedules differ")

    cy.send(reporting(celadon, 6, "Slow"))
    close(hana, woodash)
    tab.reload()
    expect tab.has_text(
      css("#deadline"),
      "3 tiles are waiting. The soonest deadline is Mar 20, 2027",
    )
    expect tab.count(css("#schedules")) == 0
    expect tab.texts(css(".tile-status"))
      == ["Waiting", "Waiting", "Its challenge has closed.", "Waiting", "You've reported on it."]
  })
}
