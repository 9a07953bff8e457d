import test_tabs { css }
import server/scenarios { becomes_true }
import ../share/glaze { Ingredient, celadon }
import ./account { joined }
import ./main { play }
import ./lobby
import ./helpers/requests { answer, celadon_challenge, entering, hosted_by }
import ./helpers/setups { Contest, small_contest }

test "a challenge can't close in the past, or list a material twice" with scenarios {
  play(() => {
    hana = joined("hana")
    var late = celadon_challenge(), doubled = celadon_challenge()
    late.terms.closes_at = Clock.now() - 1m
    doubled.formula.ingredients =
      celadon().ingredients + [Ingredient { material: "silica", amount: 5 }]
    expect hana.send(Server.challenges.host(late)) fails e
      and e.message == "That deadline has already passed."
    expect hana.send(Server.challenges.host(doubled)) fails e
      and e.message.starts_with("silica is listed twice.")
    expect hana.send(Server.lobby.list()).is_empty()
  })
}

test "a second space doesn't make another material" with scenarios {
  play(() => {
    var doubled = celadon_challenge()
    doubled.formula.ingredients = [
      Ingredient { material: "Ball clay", amount: 5 },
      Ingredient { material: "Ball  clay", amount: 5 },
    ]
    expect answer(joined("hana"), Server.challenges.host(doubled)).contains("is listed twice.")
  })
}

test "a member posts a starting recipe, after a mistake is explained" with scenarios, test_tabs {
  set_time_limit(120s)
  play(() => {
    tab = joined("hana").open_tab("/")
    tab.click("Host a challenge")
    tab.type("Title", "Ash Wednesday")
    tab.type("Deadline", "2027-04-01T18:00")
    tab.type("Recipe name", "Simple Ash")
    tab.type("How it comes out", "Olive, with rivulets")
    tab.type("Material 1", "wood")
    tab.click("Wood ash")
    tab.type("Amount 1", "50.5")
    tab.click("Add a material")
    tab.type("Material 2", "Creek clay")
    tab.type("Amount 2", "0")
    tab.type("Cone", "04")
    tab.click("Post the challenge")
    expect tab.is_visible("Enter an amount from 0.01 to 10,000.")

    tab.type("Amount 2", "45")
    expect tab.is_visible("Total: 95.5")
    tab.click("Post the challenge")
    expect tab.has_text(css("main"), "Cone 04 oxidation · hosted by hana")
  })
}

test "only a judge manages a challenge, and nobody reopens it or deletes its entries"
    with scenarios {
  play(() => {
    Contest { id, hana, cy, .. } = small_contest()
    terms = hana.send(Server.challenges.settings(id)).terms
    extending = Server.challenges.change_terms(id, Edit.of(terms, Terms {
      ..terms,
      closes_at: terms.closes_at + 24h,
    }))

    (closing, deleting) =
      (Server.challenges.close(id, Seen.of(terms)), Server.challenges.delete(id, Seen.of(terms)))
    answers = [answer(cy, extending), answer(cy, closing), answer(cy, deleting)]
    expect answers.all(it => it.starts_with("Only the host"))

    expect answer(hana, deleting) == "Someone has entered this challenge, so it can't be deleted."
    hana.send(closing)
    expect answer(hana, extending) == "This challenge has closed."
    expect answer(cy, entering(id, 0, "Tin")) == "This challenge has closed."
  })
}

test "the host renames a challenge, and closes it while a member has a form open"
    with scenarios, test_tabs {
  set_time_limit(120s)
  play(() => {
    Contest { id, hana, cy, .. } = small_contest()
    members = cy.open_tab("/challenges/{id}")
    expect not members.is_visible("Manage")
    members.visit("/challenges/{id}/recipes/1")

    tab = hana.open_tab("/challenges/{id}/manage")
    tab.type("Title", "Summer Celadon")
    tab.type("Deadline", "2027-06-01T18:00")
    tab.click("Save")
    expect tab.texts(css("h1")) == ["Summer Celadon"] and tab.has_text(css(".stats"), "Jun 1, 2027")

    tab.click("Manage")
    tab.click("Close now")
    tab.click("Close it")
    expect tab.is_visible("Closed") and not tab.is_visible("Manage")
    expect becomes_true(5s, () => members.is_visible("This challenge has closed."))
    expect not members.is_visible("File my report") and not members.is_visible("Remix this")
  })
}

test "the host deletes a challenge that nobody has entered" with scenarios, test_tabs {
  set_time_limit(120s)
  play(() => {
    hana = joined("hana")
    tab = hana.open_tab("/challenges/{hosted_by(hana)}/manage")
    tab.click("Delete")
    tab.click("Delete it")
    expect tab.has_text(css("main"), "No challenge is open")
  })
}

test "a double click removes just one of a starting recipe's materials" with scenarios, test_tabs {
  set_time_limit(120s)
  play(() => {
    tab = joined("hana").open_tab("/host")
    for _ in 0..3 { tab.click("Add a material") }
    tab.double_click("Remove material 1")
    expect tab.count(css(".ingredient")) == 3
  })
}
