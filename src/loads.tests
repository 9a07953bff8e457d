import tasks
import test_tabs { css }
import server/scenarios { TestClient }
import ./account { joined, signed_in }
import ./loading
import ./main { play }
import ./moving
import ./tiles
import ./helpers/requests {
  accepting, adding_tile, answer, deleting_load, moving_tile, starting, unloading_tiles,
}
import ./helpers/setups { Club, loaded_club }

const no_room = "You can have 10 loads. Delete one to make room."

test "an eleventh load is refused, until one is deleted" with scenarios {
  play(() => {
    cy = joined("cy")
    ids = List.filled_by(10, i => cy.send(starting("Load {i}")))
    expect answer(cy, starting("Friday")) == no_room
    expect answer(joined("ann"), starting("Friday")) == "accepted"
    cy.send(deleting_load(cy, ids[3]))
    expect answer(cy, starting("Friday")) == "accepted"
  })
}

test "of three loads that are started at once, just one gets the last place" with scenarios {
  play(() => {
    cy = joined("cy")
    for i in 0..9 { _ = cy.send(starting("Load {i}")) }
    simulate(only: [], () => {
      answers = tasks.map_index(3, i => answer(cy, starting("Last {i}")))
      expect answers.sorted() == [no_room, no_room, "accepted"]
    })
  })
}

// The replies to each call that names a load.
fn tries_on(member: TestClient, load_id: Str, celadon: Str, seen: Summary) -> List<(Int, Text)> {
  renaming = Edit.of(seen.details, Details { name: "Mine", batch: 1 })
  replies = [
    member.post_call(Server.tiles.get(load_id)),
    member.post_call(Server.loading.what_fits(load_id)),
    member.post_call(Server.loads.change(load_id, renaming)),
    member.post_call(adding_tile(load_id, celadon, 4, "Iron")),
    member.post_call(Server.loading.remove(load_id, 2)),
    member.post_call(Server.moving.targets(load_id, 2)),
    member.post_call(moving_tile(load_id, 2, load_id)),
    member.post_call(accepting(load_id, 2, "Milky blue")),
    member.post_call(unloading_tiles(load_id, [2])),
    member.post_call(Server.loads.delete(load_id, Seen.of(seen))),
  ]
  replies.map(reply => (reply.status(), reply.bytes().utf8_lossy()))
}

test "anyone else, even an admin, is answered as for a load that doesn't exist" with scenarios {
  play(() => {
    Club { celadon, friday, hana, ann, cy, .. } = loaded_club()
    before = cy.send(Server.tiles.get(friday))
    for outsider in [ann, hana, signed_in("admin")] {
      replies = tries_on(outsider, friday, celadon, before.summary)
      expect replies == tries_on(outsider, "0".repeat(32), celadon, before.summary)
      expect replies.all(((status, _)) => status == 404)
      expect outsider.send(Server.loads.mine()).is_empty()
    }

    expect cy.send(Server.tiles.get(friday)) == before
  })
}

test "nobody moves a tile between their own load and another's" with scenarios {
  play(() => {
    Club { celadon, friday, ann, cy, .. } = loaded_club()
    (monday, own) = (cy.send(starting("Monday")), ann.send(starting("Mine")))
    _ = ann.send(adding_tile(own, celadon, 4, "Iron"))
    before = [ann, cy].map(member => member.send(Server.loads.mine()))
    for call in [moving_tile(own, 1, monday), moving_tile(friday, 2, own)] {
      expect answer(ann, call) == "There's no such load. It may have been deleted."
    }

    expect [ann, cy].map(member => member.send(Server.loads.mine())) == before
  })
}

// ## Through the page

test "a member starts a load from their bench, changes it and deletes it"
    with scenarios, test_tabs {
  set_time_limit(120s)
  play(() => {
    cy = joined("cy")
    _ = cy.send(starting("Monday"))
    tab = cy.open_tab("/bench")
    tab.click("Start a load")
    tab.type("Name", "F".repeat(61))
    tab.type("Cone", "06")
    tab.type("Atmosphere", "raku")
    tab.click("Start it")
    expect tab.texts(css(".field-error")) == ["Enter a name of up to 60 characters."]
    tab.type("Name", "Friday")
    tab.click("Start it")
    expect tab.texts(css("hgroup > *")) == ["Friday", "Cone 06 raku · batches of 200 g"]

    tab.click("Change name or size")
    tab.type("Name", "Saturday")
    tab.type("Dry batch for each tile, in grams", "1500")
    tab.click("Save")
    expect tab.texts(css("hgroup > *")) == ["Saturday", "Cone 06 raku · batches of 1,500 g"]

    tab.click("My bench")
    expect tab.texts(css("#loads a")) == ["Saturday", "Monday"]
    tab.click("Saturday")
    tab.click("Delete load")
    tab.click("Delete")
    expect tab.texts(css("#loads a")) == ["Monday"]
  })
}
