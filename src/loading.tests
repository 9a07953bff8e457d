import tasks
import test_tabs { css }
import server/scenarios { TestClient, kill, start, wait }
import ./account { joined }
import ./challenges
import ./loads
import ./main { play }
import ./helpers/requests {
  adding_tile, answer, celadon_challenge, deleting_load, entering, hosted_by, reporting, starting,
  striking, withdrawing,
}
import ./helpers/setups { Club, club, loaded_club, noon_in_march }

fn fits(owner: TestClient, load_id: Str) -> List<Text> {
  owner.send(Server.loading.what_fits(load_id)).map(it => it.card.promise.name)
}

test "what fits has the fewest firings first, then the soonest deadline, then the earliest entered"
    with scenarios {
  play(() => {
    Club { celadon, friday, hana, bo, cy, .. } = club()
    expect fits(cy, friday) == ["Ashen", "Rutile", "Milky blue"]
    hana.send(reporting(celadon, 1, "Rutile"))
    expect fits(cy, friday) == ["Ashen", "Milky blue", "Rutile"]
    hana.send(reporting(celadon, 2, "Milky blue", :miss))
    expect fits(cy, friday) == ["Ashen", "Rutile", "Milky blue"]

    // With the same deadline, the two challenges' entries are taken in turn.
    var twin = celadon_challenge()
    twin.terms.closes_at = noon_in_march(20)
    twin_id = hana.send(Server.challenges.host(twin))
    for (id, name) in [(twin_id, "First"), (celadon, "Second"), (twin_id, "Third")] {
      wait(1s)
      _ = bo.send(entering(id, 0, name, :schedule(name)))
    }

    expect fits(cy, friday) == ["Ashen", "First", "Second", "Third", "Rutile", "Milky blue"]
    expect fits(cy, cy.send(starting("Cool", 6))) == ["Cooler", "Zinc"]
    expect fits(cy, cy.send(starting("Soda", 10, :soda))).is_empty()
  })
}

test "a struck report isn't a firing" with scenarios {
  play(() => {
    Club { celadon, friday, hana, bo, cy, .. } = club()
    bo.send(reporting(celadon, 1, "Rutile"))
    hana.send(striking(hana, celadon))
    expect fits(cy, friday) == ["Ashen", "Rutile", "Milky blue"]
  })
}

test "an entry that doesn't fit is refused, with the reason" with scenarios {
  play(() => {
    Club { celadon, woodash, friday, hana, cy, .. } = club()
    for (number, name, reason) in [
      (Size(3), "Cooler", "This entry is for cone 6, and the load is for cone 10."),
      (5, "Zinc", "This entry is for cone 6, and the load is for cone 10."),
      (4, "Iron", "This is your entry, so it's for others to test."),
      (0, "Leach", "The starting recipe takes no reports."),
      (6, "Talc", "There's no such entry in this challenge."),
    ] {
      expect answer(cy, adding_tile(friday, celadon, number, name)) == reason
    }

    expect answer(cy, adding_tile(cy.send(starting("Soda", 10, :soda)), celadon, 1, "Rutile"))
      == "This entry is for reduction, and the load is for soda."
    expect cy.send(adding_tile(friday, celadon, 1, "Another promise")) fails e
      and e.code == "changed_elsewhere"

    cy.send(reporting(celadon, 1, "Rutile"))
    hana.send(withdrawing(celadon, 2, "Milky blue"))
    wait(240h)
    expect answer(cy, adding_tile(friday, celadon, 1, "Rutile"))
      == "You've already reported on this entry."
    expect answer(cy, adding_tile(friday, celadon, 2, "Milky blue"))
      == "This entry has been withdrawn."
    expect answer(cy, adding_tile(friday, woodash, 1, "Ashen")) == "This challenge has closed."
    expect fits(cy, friday).is_empty()
  })
}

test "an entry is on only one of a member's loads, and others can still load it" with scenarios {
  play(() => {
    Club { celadon, friday, ann, cy, .. } = club()
    monday = cy.send(starting("Monday"))
    _ = cy.send(adding_tile(friday, celadon, 2, "Milky blue"))
    for load_id in [friday, monday] {
      expect answer(cy, adding_tile(load_id, celadon, 2, "Milky blue"))
        == "This entry is already on your load Friday, as tile 1."
      expect fits(cy, load_id) == ["Ashen", "Rutile"]
    }

    expect ann.send(adding_tile(ann.send(starting("Mine")), celadon, 2, "Milky blue")) == 1
    cy.send(deleting_load(cy, friday))
    expect cy.send(adding_tile(monday, celadon, 2, "Milky blue")) == 1
  })
}

test "a number is never given again, even after a restart or to two tabs at once" with scenarios {
  play(() => {
    Club { celadon, woodash, friday, cy, .. } = loaded_club()
    for number in [2, 3] { cy.send(Server.loading.remove(friday, number)) }
    expect answer(cy, Server.loading.remove(friday, 2)) == "Tile 2 isn't on this load."
    kill()
    start([])
    expect cy.send(adding_tile(friday, celadon, 2, "Milky blue")) == 4
    simulate(only: [], () => {
      answers = tasks.map_index(2, _ => answer(cy, adding_tile(friday, woodash, 1, "Ashen")))
      expect answers.sorted()
        == ["This entry is already on your load Friday, as tile 5.", "accepted"]
    })

    expect cy.send(Server.loads.mine())[0].numbers == [1, 4, 5]
  })
}

test "a tile gets one number, even if the server crashes or its disk fails" with scenarios {
  play(() => {
    Club { celadon, friday, cy, .. } = club()
    same_call = cy.with_header("idempotency-key", "first")
    _ = simulate(() => same_call.post_call(adding_tile(friday, celadon, 1, "Rutile")))
    expect same_call.send(adding_tile(friday, celadon, 1, "Rutile")) == 1
    expect cy.send(adding_tile(friday, celadon, 2, "Milky blue")) == 2
  })
}

test "a load holds 40 tiles, and the next after one is removed is tile 41" with scenarios {
  play(() => {
    (ann, cy, id) = (joined("ann"), joined("cy"), hosted_by(joined("hana")))
    load_id = cy.send(starting("Friday"))
    for number in 1..=41 {
      _ = ann.send(entering(id, 0, "Hold", :schedule("Hold {number}")))
    }

    for number in 1..=40 {
      expect cy.send(adding_tile(load_id, id, number, "Hold")) == number
    }

    expect answer(cy, adding_tile(load_id, id, 41, "Hold"))
      == "A load holds 40 tiles. Remove one to make room."
    cy.send(Server.loading.remove(load_id, 40))
    expect cy.send(adding_tile(load_id, id, 41, "Hold")) == 41
  })
}

test "a load isn't deleted from a screen that lacks its newest tile" with scenarios {
  play(() => {
    Club { celadon, friday, cy, .. } = club()
    stale = deleting_load(cy, friday)
    _ = cy.send(adding_tile(friday, celadon, 1, "Rutile"))
    expect cy.send(stale) fails e and e.code == "changed_elsewhere"
  })
}

// ## Through the page

test "an entry is added from its own screen, and then isn't suggested" with scenarios, test_tabs {
  set_time_limit(120s)
  play(() => {
    Club { celadon, woodash, friday, hana, ann, cy, .. } = club()
    _ = cy.send(starting("Monday", 6))
    _ = cy.send(adding_tile(friday, woodash, 1, "Ashen"))
    tab = cy.open_tab("/challenges/{celadon}")
    expect tab.texts(css("#suggestions a")) == ["Rutile", "Milky blue", "Cooler", "Zinc"]
    tab.click(css("#suggestions a", text: "Milky blue"))
    expect tab.texts(css("#offers li")) == [
      "Monday This entry is for cone 10, and the load is for cone 6.",
      "Friday Cone 10 reduction Add",
    ]

    tab.click("Add to Friday")
    expect tab.texts(css("#offers")) == ["This is tile 2 on your load Friday."]
    expect tab.is_visible("File my report")
    tab.click(css(".breadcrumbs a", text: "Celadon"))
    expect tab.texts(css("#suggestions a")) == ["Rutile", "Cooler", "Zinc"]
    expect ann.open_tab("/challenges/{celadon}").texts(css("#suggestions a")).has("Milky blue")

    tab.visit("/challenges/{celadon}/recipes/4")
    expect tab.is_visible("Mix it") and tab.count(css("#offers")) == 0
    expect hana.open_tab("/challenges/{celadon}/recipes/4").is_visible("start a load on your bench")
  })
}
