import test_tabs { css }
import server/scenarios { anonymous, wait }
import ./main { play }
import ./picture { plain_png, tagged_png }
import ./recipes
import ./helpers/requests { adding_photo, answer, photo_id, reporting, striking }
import ./helpers/setups { Contest, small_contest }

test "members see a photo without its metadata, until the report is struck" with scenarios {
  play(() => {
    Contest { id, hana, ann, cy, .. } = small_contest()
    cy.send(reporting(id, 1, "Iron"))
    cy.send(adding_photo(id))
    address: Text = "/photos/{photo_id(cy, id)}"
    expect ann.get(address).bytes() == plain_png()
    expect anonymous().get(address).status() == 401

    hana.send(striking(hana, id))
    expect [ann, cy, hana].map(member => member.get(address).status()) == [404, 200, 200]
  })
}

const no_photo = "There's no photo on your report."

test "removing a photo is refused if the report has none" with scenarios {
  play(() => {
    Contest { id, cy, .. } = small_contest()
    cy.send(reporting(id, 1, "Iron"))
    before = cy.send(Server.recipes.get(id, 1)).firings
    expect answer(cy, Server.photos.remove(id, 1, Seen.of(""))) == no_photo
    expect cy.send(Server.recipes.get(id, 1)).firings == before

    cy.send(adding_photo(id))
    removal = Server.photos.remove(id, 1, Seen.of(photo_id(cy, id)))
    cy.send(removal)
    expect cy.send(Server.recipes.get(id, 1)).firings == before
    expect answer(cy, removal) == no_photo
  })
}

test "nobody removes another's photo by giving its id" with scenarios {
  play(() => {
    Contest { id, bo, cy, .. } = small_contest()
    cy.send(reporting(id, 1, "Iron"))
    cy.send(adding_photo(id))
    theirs = photo_id(cy, id)
    removal = Server.photos.remove(id, 1, Seen.of(theirs))
    expect answer(bo, removal) == "You have no report on this entry."
    bo.send(reporting(id, 1, "Iron"))
    expect answer(bo, removal) == no_photo
    bo.send(adding_photo(id))
    expect bo.send(removal) fails e and e.code == "changed_elsewhere"
    expect bo.get("/photos/{theirs}").bytes() == plain_png()
  })
}

test "a photo needs a report of your own, in an open challenge" with scenarios {
  play(() => {
    Contest { id, bo, cy, .. } = small_contest()
    cy.send(reporting(id, 1, "Iron"))
    expect answer(bo, adding_photo(id)) == "You have no report on this entry."
    wait(168h)
    expect answer(cy, adding_photo(id)) == "This challenge has closed."
  })
}

test "a tester adds a photo and removes it, and any other file is refused"
    with scenarios, test_tabs {
  set_time_limit(120s)
  play(() => {
    Contest { id, cy, .. } = small_contest()
    cy.send(reporting(id, 1, "Iron"))
    tab = cy.open_tab("/challenges/{id}/recipes/1")
    tab.add_file("notes.png", "image/png", "Not a picture")
    tab.drop_files(css(".drop-zone"), ["notes.png"])
    expect tab.has_text(css(".drop-zone"), "Choose a JPEG or a PNG picture.")

    tab.add_file("tile.png", "image/png", tagged_png())
    tab.drop_files(css(".drop-zone"), ["tile.png"])
    expect tab.attribute(css(".photo img"), "src") == "/photos/{photo_id(cy, id)}"
    tab.click("Remove photo")
    expect tab.count(css(".photo img")) == 0
  })
}
