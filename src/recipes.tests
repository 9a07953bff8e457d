import test_tabs { css }
import server/scenarios
import ./board { busy_contest, table_rows }
import ./entries { Contest, small_contest }
import ./main { play }

test "a recipe shows its line, its points, and who gains from a success" with scenarios, test_tabs {
  set_time_limit(120s)
  play(() => {
    Contest { id, ann, .. } = busy_contest()
    tab = ann.open_tab("/challenges/{id}/recipes/3")
    expect tab.texts(css(".breadcrumbs a")) == ["Spring Celadon", "Leach", "Iron", "Rutile"]
    expect tab.texts(css("#shares li"))
      == ["Tin cy +50", "Rutile bo +25", "Iron ann +13", "Leach hana +12"]

    tab.click(css(".breadcrumbs a", text: "Iron"))
    expect tab.texts(css(".stats dd")) == ["0", "0 successes in 1 firing", "50", "24", "26"]
    expect tab.texts(css("#remixes li")) == ["Rutile Add 2 Rutile · bo"]
  })
}

test "a recipe has its ancestors' changes, and is weighed out for any batch"
    with scenarios, test_tabs {
  set_time_limit(120s)
  play(() => {
    Contest { id, cy, .. } = small_contest()
    tab = cy.open_tab("/challenges/{id}/recipes/2")
    tab.type("Dry batch, in grams", "260")
    expect table_rows(tab) == [
      "Feldspar | 40 | 100.00",
      "Silica | 30 | 75.00",
      "Whiting | 20 | 50.00",
      "Kaolin | 10 | 25.00",
      "Iron | 2 | 5.00",
      "Rutile new | 2 | 5.00",
    ]

    tab.type("Dry batch, in grams", "0")
    expect table_rows(tab)[0] == "Feldspar | 40"
  })
}

test "a link to an entry that doesn't exist says so" with scenarios, test_tabs {
  set_time_limit(120s)
  play(() => {
    Contest { id, cy, .. } = small_contest()
    expect cy.open_tab("/challenges/{id}/recipes/3")
      .is_visible("There's no such entry in this challenge.")
  })
}
