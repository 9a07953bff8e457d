import test_tabs { css }
import server/scenarios
import ./main { play }
import ./helpers/requests { answer, entering, kept, reporting, withdrawing }
import ./helpers/screens { table_rows }
import ./helpers/setups { Club, Contest, busy_contest, club, small_contest }

test "a recipe shows its line, its points, and who gains from a success" with scenarios, test_tabs {
  set_time_limit(120s)
  play(() => {
    Contest { id, ann, .. } = busy_contest()
    tab = ann.open_tab("/challenges/{id}/recipes/3")
    expect tab.texts(css(".breadcrumbs a")) == ["Spring Celadon", "Leach", "Iron", "Rutile"]
    expect tab.texts(css("#shares li"))
      == ["Tin cy +50", "Rutile bo +25", "Iron ann +13", "Leach hana +12"]

    tab.click(css(".breadcrumbs a", text: "Iron"))
    expect tab.texts(css(".stats dd")) == ["0", "0 successes in 1 firing", "50", "24", "26"]
    expect tab.texts(css("#remixes li")) == ["Rutile Add 2 Rutile · bo"]
  })
}

test "a recipe has its ancestors' changes, and is weighed out for any batch"
    with scenarios, test_tabs {
  set_time_limit(120s)
  play(() => {
    Contest { id, cy, .. } = small_contest()
    tab = cy.open_tab("/challenges/{id}/recipes/2")
    tab.type("Dry batch, in grams", "260")
    expect table_rows(tab) == [
      "Feldspar | 40 | 100.00",
      "Silica | 30 | 75.00",
      "Whiting | 20 | 50.00",
      "Kaolin | 10 | 25.00",
      "Iron | 2 | 5.00",
      "Rutile new | 2 | 5.00",
    ]

    tab.type("Dry batch, in grams", "0")
    expect table_rows(tab)[0] == "Feldspar | 40"
  })
}

test "a remix's screen sums up its change, and shows what its parent had"
    with scenarios, test_tabs {
  set_time_limit(120s)
  play(() => {
    Club { celadon, bo, .. } = club()
    leaner = bo.send(entering(celadon, 1, "Leaner", :remove("Whiting")))
    tab = bo.open_tab("/challenges/{celadon}/recipes/{leaner}")
    expect tab.is_visible("Entry #6 · Leave out Whiting · by bo")
    expect table_rows(tab) == [
      "Feldspar | 40 | 95.24",
      "Silica | 30 | 71.43",
      "Kaolin | 10 | 23.81",
      "Rutile | 4 | 9.52",
      "Whiting left out | 0 | –",
    ]

    low = bo.send(entering(celadon, 0, "Low", :cone(-4)))
    tab.visit("/challenges/{celadon}/recipes/{low}")
    expect tab.is_visible("Entry #7 · Cone 10 → 04 · by bo")
    expect tab.texts(css(".method dd"))[0] == "Cone 04 reduction Was: Cone 10 reduction"
  })
}

test "a link to an entry that doesn't exist says so" with scenarios, test_tabs {
  set_time_limit(120s)
  play(() => {
    Contest { id, cy, .. } = small_contest()
    expect cy.open_tab("/challenges/{id}/recipes/3")
      .is_visible("There's no such entry in this challenge.")
  })
}

test "a recipe warns of each withdrawn ancestor, nearest first, wherever it's offered"
    with scenarios, test_tabs {
  set_time_limit(120s)
  play(() => {
    Contest { id, hana, ann, bo, cy } = small_contest()
    _ = cy.send(entering(id, 2, "Tin"))
    _ = cy.send(entering(id, 0, "Talc"))
    hana.send(withdrawing(id, 1, "Iron", "Runs off the pot"))
    bo.send(withdrawing(id, 2, "Rutile", "Blisters"))
    warnings: List<Text> = [
      "#2 Rutile · Withdrawn by bo: Blisters",
      "#1 Iron · Withdrawn by hana: Runs off the pot",
    ]

    tab = ann.open_tab("/challenges/{id}")
    expect tab.texts(css("#suggestions li"))
      == ["Tin Comes out Tin Withdrawn ancestor 0 firings", "Talc Comes out Talc 0 firings"]
    tab.click(css("#suggestions a", text: "Tin"))
    expect tab.texts(css(".warnings li")) == warnings
    tab.set_printing(true)
    expect warnings.all(it => tab.is_visible(it)) and not tab.is_visible("Remix this")
    expect not tab.is_visible("Sign out")
    tab.set_printing(false)
    expect tab.is_visible("Sign out")
    tab.click("Remix this")
    expect tab.texts(css(".warnings li")) == warnings and tab.is_visible("Enter this remix")
    for number in [0, 4] {
      tab.visit("/challenges/{id}/recipes/{number}")
      expect tab.is_visible("Mix it") and tab.count(css(".warnings")) == 0
    }

    ann.send(reporting(id, 3, "Tin"))
    expect kept(ann, id) == [12, 13, 25, 50, 0]
    expect answer(ann, entering(id, 3, "Zinc")) == "accepted"
  })
}
