import test_tabs { BrowserTab, css }
import server/scenarios { TestClient, wait }
import ../share/glaze { Ingredient }
import ../share/tweak { adding }
import ./account { joined }
import ./main { play, play_with }
import ./challenges
import ./helpers/requests {
  adding_tile, celadon_challenge, closing, deleting, entering, reporting, starting, striking,
  withdrawing,
}
import ./helpers/screens { totals, weighed }
import ./helpers/setups { Club, club, loaded_club }

fn reasons(owner: TestClient, load_id: Str) -> List<Text> {
  tiles = owner.send(Server.tiles.get(load_id)).tiles
  expect tiles.all(tile => tile.card.may_test == tile.reasons.is_empty())
  tiles.map(tile => tile.reasons.join(" "))
}

test "a tile that isn't waiting stays on its load, with each reason" with scenarios {
  play(() => {
    Club { celadon, woodash, friday, hana, cy, .. } = loaded_club()
    cy.send(reporting(celadon, 2, "Milky blue"))
    expect reasons(cy, friday) == ["", "You've reported on it.", ""]
    cy.send(deleting(celadon, 2))
    expect reasons(cy, friday) == ["", "", ""]

    cy.send(reporting(celadon, 1, "Rutile"))
    hana.send(striking(hana, celadon))
    hana.send(withdrawing(celadon, 1, "Rutile", "Runs off the pot"))
    hana.send(closing(hana, woodash))
    expect reasons(cy, friday) == [
      "You've reported on it. Withdrawn by hana: Runs off the pot",
      "",
      "Its challenge has closed.",
    ]
  })
}

// ## Through the page

fn listed(tab: BrowserTab) -> List<Text> { tab.texts(css("#tiles .sample-heading")) }

test "a member loads tiles from the list of what fits, and removes one" with scenarios, test_tabs {
  set_time_limit(120s)
  play(() => {
    Club { celadon, friday, hana, cy, .. } = club()
    hana.send(reporting(celadon, 1, "Rutile"))
    tab = cy.open_tab("/bench/loads/{friday}")
    expect tab.has_text(css(".empty"), "no tiles yet") and tab.count(css("#deadline")) == 0
    tab.click("What fits")
    expect tab.texts(css("tbody a")) == ["Ashen", "Milky blue", "Rutile"]
    tab.click("Add Rutile")
    expect tab.is_visible("Rutile is tile 1. Write 1 on the clay.")
    tab.double_click("Add Ashen")
    expect tab.texts(css("tbody a")) == ["Milky blue"]
    tab.click("Add Milky blue")
    expect tab.is_visible("No entry fits this load right now.")

    tab.click("Tiles")
    tab.click("Remove tile 2")
    tab.click("Remove it")
    expect listed(tab) == [
      "Tile 1 Rutile Celadon #1 · by ann Move Remove",
      "Tile 3 Milky blue Celadon #2 · by bo Move Remove",
    ]
    tab.click("My bench")
    expect tab.texts(css("#loads li")) == ["Friday Cone 10 reduction · 2 tiles"]
  })
}

test "a load gives its waiting tiles' soonest deadline, and warns if their schedules differ"
    with scenarios, test_tabs {
  set_time_limit(120s)
  play(() => {
    Club { celadon, woodash, friday, hana, bo, cy, .. } = loaded_club()
    tab = cy.open_tab("/bench/loads/{friday}")
    expect tab.has_text(
      css("#deadline"),
      "3 tiles are waiting. The soonest deadline is Mar 10, 2027",
    )
    expect tab.count(css("#schedules")) == 0

    // Entry 8 goes back to the first schedule, in other capitals and spacing.
    _ = bo.send(entering(celadon, 0, "Slow", :schedule("Slow cool")))
    _ = bo.send(entering(celadon, 6, "Talc", adding("Talc")))
    _ = bo.send(entering(celadon, 7, "Natural", :schedule("NATURAL  cooling")))
    _ = cy.send(adding_tile(friday, celadon, 8, "Natural"))
    tab.reload()
    expect tab.count(css("#schedules")) == 0
    _ = cy.send(adding_tile(friday, celadon, 6, "Slow"))
    tab.reload()
    expect tab.has_text(css("#schedules"), "schedules differ")

    cy.send(reporting(celadon, 6, "Slow"))
    hana.send(closing(hana, woodash))
    tab.reload()
    expect tab.has_text(
      css("#deadline"),
      "3 tiles are waiting. The soonest deadline is Mar 20, 2027",
    )
    expect tab.count(css("#schedules")) == 0
    expect tab.texts(css(".tile-status"))
      == ["Waiting", "Waiting", "Its challenge has closed.", "Waiting", "You've reported on it."]
  })
}

test "schedules don't differ by a missing space" with scenarios, test_tabs {
  set_time_limit(120s)
  play(() => {
    Club { celadon, friday, bo, cy, .. } = club()
    _ = bo.send(entering(celadon, 1, "Spaced", :schedule("Hold 10 min")))
    _ = bo.send(entering(celadon, 2, "Joined", :schedule("Hold 10min")))
    _ = cy.send(adding_tile(friday, celadon, 6, "Spaced"))
    _ = cy.send(adding_tile(friday, celadon, 7, "Joined"))
    tab = cy.open_tab("/bench/loads/{friday}")
    expect tab.has_text(css("#deadline"), "2 tiles are waiting")
      and tab.count(css("#schedules")) == 0
  })
}

test "the sheet weighs each tile as its recipe's screen does, and totals the materials"
    with scenarios, test_tabs {
  set_time_limit(120s)
  play(() => {
    Club { celadon, friday, cy, .. } = loaded_club()
    tab = cy.open_tab("/bench/loads/{friday}")
    tab.click("Sheet")
    tab.set_printing(true)
    expect tab.texts(css(".batch .sample-heading, .batch .promise")) == [
      "Tile 1 Rutile Celadon #1 · by ann", "“Comes out Rutile”",
      "Tile 2 Milky blue Celadon #2 · by bo", "“Comes out Milky blue”",
      "Tile 3 Ashen Woodash #1 · by ann", "“Comes out Ashen”",
    ]
    rows = tab.texts(css(".batch tbody tr"))
    expect rows == [
      "Feldspar 40 76.93", "Silica 30 57.69", "Whiting 20 38.46", "Kaolin 10 19.23",
      "Rutile 4 7.69", "Feldspar 40 75.47", "Silica 30 56.60", "Whiting 20 37.74",
      "Kaolin 10 18.87", "Rutile 4 7.55", "Tin 2 3.77", "Ash 75 120.00", "silica 50 80.00",
    ]
    expect tab.texts(css(".batch dd"))[6..] == ["Cone 10 reduction", "One dip", "Natural cooling"]
    expect totals(tab) == [
      "Silica 194.29", "Feldspar 152.40", "Ash 120.00", "Whiting 76.20", "Kaolin 38.10",
      "Rutile 15.24", "Tin 3.77",
    ]
    expect tab.is_visible("600.00 g in all, for 3 tiles of 200 g")
    expect tab.has_text(css("#deadline"), "Mar 10, 2027")
      and tab.count(css("#schedules, #apart")) == 0
    expect ["Sign out", "Print", "Delete load", "What fits"].all(it => not tab.is_visible(it))

    tab.set_printing(false)
    tab.click("Change name or size")
    tab.type("Dry batch for each tile, in grams", "37")
    tab.click("Save")
    grams = tab.texts(css(".batch:nth-child(2) tbody tr > :last-child"))
    expect tab.is_visible("111.00 g in all, for 3 tiles of 37 g")
    tab.visit("/challenges/{celadon}/recipes/2")
    tab.type("Dry batch, in grams", "37")
    expect grams.size == 6 and tab.texts(css("tbody tr > :last-child")) == grams
  })
}

test "the sheet lists other tiles apart, and prints the warnings" with scenarios, test_tabs {
  set_time_limit(120s)
  play(() => {
    Club { celadon, woodash, friday, hana, bo, cy, .. } = loaded_club()
    hana.send(withdrawing(celadon, 1, "Rutile", "Runs off the pot"))
    hana.send(closing(hana, woodash))
    tab = cy.open_tab("/bench/loads/{friday}?show=sheet")
    tab.set_printing(true)
    expect weighed(tab) == ["Tile 2"] and totals(tab)[0] == "Feldspar 75.47"
    expect tab.texts(css(".batch .warnings li"))
      == ["#1 Rutile · Withdrawn by hana: Runs off the pot"]
    expect tab.texts(css("#apart article")) == [
      "Tile 1 Rutile Celadon #1 · by ann Withdrawn by hana: Runs off the pot",
      "Tile 3 Ashen Woodash #1 · by ann Its challenge has closed.",
    ]

    _ = bo.send(entering(celadon, 0, "Slow", :schedule("Slow cool")))
    _ = cy.send(adding_tile(friday, celadon, 6, "Slow"))
    wait(3s)
    expect tab.has_text(css("#schedules"), "schedules differ") and tab.is_visible("Slow cool")

    hana.send(closing(hana, celadon))
    wait(3s)
    expect tab.is_visible("No tile is waiting, so there's nothing to weigh.")
    expect tab.count(css("table, #deadline, #schedules")) == 0
  })
}

test "the sheet of a full load leaves no material out" with scenarios, test_tabs {
  set_time_limit(5m)
  play_with(["DAILY_CHALLENGES=40"], () => {
    (hana, ann, cy) = (joined("hana"), joined("ann"), joined("cy"))
    load_id = cy.send(starting("Friday"))
    for i in 0..40 {
      var challenge = celadon_challenge()
      challenge.formula.ingredients =
        List.filled_by(30, j => Ingredient { material: "Frit {30 * i + j}", amount: 1 })
      id = hana.send(Server.challenges.host(challenge))
      _ = ann.send(entering(id, 0, "Slow", :schedule("Slow cool")))
      _ = cy.send(adding_tile(load_id, id, 1, "Slow"))
    }

    tab = cy.open_tab("/bench/loads/{load_id}?show=sheet")
    tab.set_printing(true)
    expect tab.count(css(".batch tbody tr")) == 1_200 and totals(tab).size == 1_200
    expect tab.is_visible("8000.00 g in all, for 40 tiles of 200 g")
  })
}
