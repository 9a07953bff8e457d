// Withdrawing a challenge's starting recipe.
import tasks
import test_tabs { css }
import server/scenarios { kill, start, wait }
import ./account { joined, signed_in }
import ./board
import ./main { play }
import ./people { invited }
import ./recipes
import ./helpers/requests {
  adding_tile, answer, closing, entering, hosted_by, reporting, starting, withdrawing,
}
import ./helpers/setups { Club, Contest, club, loaded_club, small_contest }

const withdrawn = "The starting recipe has been withdrawn."
const barred = "You've acted as a judge in this challenge, so you can't enter it."

test "every entry warns of a withdrawn starting recipe, and can still be fired and remixed"
    with scenarios, test_tabs {
  set_time_limit(120s)
  play(() => {
    Contest { id, hana, ann, cy, .. } = small_contest()
    ann.send(reporting(id, 2, "Rutile"))
    load_id = cy.send(starting("Friday"))
    hana.send(withdrawing(id, 1, "Iron", "Runs"))
    hana.send(withdrawing(id, 0, "Leach", "Has lead"))
    if each(false, true) {
      kill()
      start([])
    }

    tab = cy.open_tab("/challenges/{id}")
    expect tab.texts(css(".node.withdrawn strong")) == ["Leach", "Iron"]
    expect tab.texts(css(".node b")) == ["25 kept", "25 kept", "50 kept"]
    _ = cy.send(adding_tile(load_id, id, 2, "Rutile"))
    recipe: Text = "/challenges/{id}/recipes/2"
    for address in [recipe, "{recipe}/remix", "/bench/loads/{load_id}?show=sheet"] {
      tab.visit(address)
      for is_printing in [true, false] {
        tab.set_printing(is_printing)
        expect tab.texts(css(".warnings li")) == [
          "#1 Iron · Withdrawn by hana: Runs",
          "The starting recipe, Leach · Withdrawn by hana: Has lead",
        ]
      }
    }

    tab.click("The starting recipe, Leach")
    expect not tab.is_visible("Remix this") and tab.count(css(".warnings")) == 0
    tab.set_printing(true)
    expect tab.is_visible("Withdrawn by hana: Has lead")

    expect answer(cy, entering(id, 0, "Tin")) == withdrawn
    expect answer(cy, entering(id, 2, "Tin")) == "accepted"
    expect answer(cy, reporting(id, 2, "Rutile")) == "accepted"
  })
}

test "only a judge withdraws the starting recipe, once, and even after the deadline"
    with scenarios {
  play(() => {
    (Contest { id, hana, cy, .. }, (tess, _)) = (small_contest(), invited("tess", :staff))
    _ = tess.send(entering(id, 0, "Tin"))
    for member in [cy, tess] {
      expect not member.send(Server.recipes.get(id, 0)).may_withdraw
      expect answer(member, withdrawing(id, 0, "Leach", "Has lead"))
        .starts_with("Only the host, or staff")
    }

    other_id = hosted_by(hana)
    hana.send(withdrawing(id, 0, "Leach", "Has lead"))
    expect answer(hana, withdrawing(id, 0, "Leach", "Has lead")) == withdrawn
    wait(168h)
    expect hana.send(Server.recipes.get(other_id, 0)).may_withdraw
    hana.send(withdrawing(other_id, 0, "Leach", "Has lead"))
    expect cy.send(Server.board.get(other_id)).cards[0].withdrawal == "Withdrawn by hana: Has lead"
  })
}

test "staff are warned before they withdraw the starting recipe, and can then never enter"
    with scenarios, test_tabs {
  set_time_limit(120s)
  play(() => {
    Contest { id, cy, .. } = small_contest()
    ((sam, sam_id), (tess, _)) = (invited("sam", :staff), invited("tess", :staff))
    tab = sam.open_tab("/challenges/{id}/recipes/0")
    tab.click("Withdraw")
    expect tab.has_text(css("dialog"), "you can never enter this challenge")
    tab.type("Reason, which everyone will see", "Has lead")
    tab.click("Withdraw it")
    expect tab.is_visible("Withdrawn by sam: Has lead") and not tab.is_visible("Withdraw")
    signed_in("admin").send(Server.people.set_role(sam_id, :member))
    expect answer(sam, entering(id, 1, "Tin")) == barred
    expect cy.open_tab("/challenges/{id}").texts(css("#suggestions .badge.warning"))
      == ["Withdrawn ancestor", "Withdrawn ancestor"]

    // Other staff could still remix an entry, so they're still warned.
    expect tess.send(Server.recipes.get(id, 1)).judging_would_bar
  })
}

test "of two judges who withdraw it at once, just one is named, and barred" with scenarios {
  play(() => {
    Contest { id, cy, .. } = small_contest()
    (names, judges) = (["sam", "tess"], [invited("sam", :staff).0, invited("tess", :staff).0])
    simulate(only: [], () => {
      answers = tasks.map_index(2, i => answer(judges[i], withdrawing(id, 0, "Leach", "Has lead")))
      expect answers.sorted() == [withdrawn, "accepted"]
      first = Int(answers[1] == "accepted")
      expect cy.send(Server.board.get(id)).cards[0].withdrawal
        == "Withdrawn by {names[first]}: Has lead"
      expect answer(judges[first], entering(id, 1, "Tin")) == barred
      expect answer(judges[1 - first], entering(id, 1, "Tin")) == "accepted"
    })
  })
}

test "a challenge with nothing left to remix says so" with scenarios, test_tabs {
  set_time_limit(120s)
  play(() => {
    hana = joined("hana")
    id = hosted_by(hana)
    hana.send(withdrawing(id, 0, "Leach", "Has lead"))
    expect hana.open_tab("/challenges/{id}")
      .is_visible("The starting recipe has been withdrawn, so there's nothing to remix.")
  })
}

test "a load marks just the tiles and the entries that come from it" with scenarios, test_tabs {
  set_time_limit(120s)
  play(() => {
    Club { celadon, woodash, friday, hana, bo, cy, .. } = loaded_club()
    hana.send(withdrawing(celadon, 0, "Leach"))
    tab = cy.open_tab("/bench/loads/{friday}")
    expect tab.texts(css(".tile-status"))
      == ["Waiting Withdrawn ancestor", "Waiting Withdrawn ancestor", "Waiting"]

    _ = bo.send(entering(celadon, 1, "Talc"))
    _ = bo.send(entering(woodash, 0, "Ochre"))
    tab.click("What fits")
    expect tab.texts(css("tbody tr > :first-child"))
      == ["Ochre Comes out Ochre", "Talc Comes out Talc Withdrawn ancestor"]
  })
}

test "a remix of it is told of the withdrawal first, and a member that they aren't a judge"
    with scenarios {
  play(() => {
    Club { celadon, hana, bo, .. } = club()
    hana.send(withdrawing(celadon, 0, "Leach"))
    hana.send(closing(hana, celadon))
    expect answer(bo, entering(celadon, 0, "Talc")) == withdrawn
    expect answer(bo, entering(celadon, 1, "Talc")) == "This challenge has closed."
    expect answer(bo, withdrawing(celadon, 0, "Leach"))
      == "Only the host, or staff who haven't entered this challenge, can do that."
  })
}
