import tasks
import test_tabs { css }
import server/scenarios { becomes_true, wait }
import ../share/glaze { promise_of }
import ./main { play }
import ./helpers/requests { answer, deleting, new_report, reporting, revising }
import ./helpers/setups { Contest, small_contest }

test "nobody tests their own entry, or the starting recipe" with scenarios {
  play(() => {
    Contest { id, hana, ann, .. } = small_contest()
    expect answer(ann, reporting(id, 1, "Iron"))
      == "This is your entry, so it's for others to test."
    expect answer(ann, reporting(id, 0, "Leach")) == "The starting recipe takes no reports."
    expect answer(ann, reporting(id, 2, "Rutile")) == "accepted"
    expect answer(hana, reporting(id, 1, "Iron")) == "accepted"
  })
}

test "an outcome that was chosen for another wording is refused" with scenarios {
  play(() => {
    Contest { id, cy, .. } = small_contest()
    stale = NewReport { ..new_report(:success), chosen_for: promise_of("Jade") }
    expect cy.send(Server.reports.file(id, 1, Seen.of(promise_of("Iron")), stale)) fails e
      and e.code == "changed_elsewhere"
  })
}

test "a member who reports five times at once is counted once" with scenarios {
  play(() => {
    Contest { id, cy, .. } = small_contest()
    simulate(only: [], () => {
      answers = tasks.map_index(5, _ => answer(cy, reporting(id, 1, "Iron")))
      expect answers.count(it => it == "accepted") == 1
      expect answers.count(it => it == "You've already reported on this entry.") == 4
    })
  })
}

test "a report is changed or deleted by its tester, from a screen that's up to date"
    with scenarios {
  play(() => {
    Contest { id, bo, cy, .. } = small_contest()
    cy.send(reporting(id, 1, "Iron"))
    expect answer(bo, revising(id, 1)) == "You have no report on this entry."
    expect answer(bo, deleting(id, 1)) == "You have no report on this entry."
    expect cy.send(revising(id, 1)).outcome is :miss
    expect cy.send(deleting(id, 1)) fails e and e.code == "changed_elsewhere"
  })
}

test "no report is filed, changed or deleted after the deadline" with scenarios {
  play(() => {
    Contest { id, bo, cy, .. } = small_contest()
    cy.send(reporting(id, 1, "Iron"))
    wait(168h)
    expect answer(bo, reporting(id, 1, "Iron")) == "This challenge has closed."
    expect answer(cy, revising(id, 1)) == "This challenge has closed."
    expect answer(cy, deleting(id, 1)) == "This challenge has closed."
  })
}

// ## Through the page

test "a member files a report, changes it and deletes it" with scenarios, test_tabs {
  set_time_limit(120s)
  play(() => {
    Contest { id, cy, .. } = small_contest()
    tab = cy.open_tab("/challenges/{id}/recipes/2")
    tab.type("Clay body", "Speckled buff")
    tab.type("Notes", "Lovely streaks.")
    tab.click("File my report")
    expect tab.count(css(".field-error")) == 1 and tab.count(css(".firing")) == 0

    tab.click("Got the effect")
    tab.click("File my report")
    expect tab.is_visible("Lovely streaks.") and not tab.is_visible("File my report")
    expect tab.texts(css(".stats dd")) == ["100", "1 success in 1 firing", "0", "50", "50"]

    tab.click("Change report")
    tab.click("Didn't get it")
    tab.click("Save")
    expect tab.texts(css(".stats dd")) == ["0", "0 successes in 1 firing", "0", "0", "0"]

    tab.click("Delete report")
    tab.click("Delete")
    expect tab.is_visible("Nobody has reported a firing.") and tab.value("Notes") == ""
  })
}

test "an author sees reports arrive, and can't file or change any" with scenarios, test_tabs {
  set_time_limit(120s)
  play(() => {
    Contest { id, ann, bo, cy, .. } = small_contest()
    tab = ann.open_tab("/challenges/{id}/recipes/1")
    cy.send(reporting(id, 1, "Iron"))
    cy.send(reporting(id, 2, "Rutile"))
    wait(1s)
    bo.send(reporting(id, 1, "Iron", :miss))
    expect becomes_true(5s, () => tab.texts(css(".firing strong")) == ["bo", "cy"])
    expect tab.texts(css(".firing .badge")) == ["Didn't get it", "Got the effect"]
    expect tab.is_visible("This is your entry, so it's for others to test.")
    expect not tab.is_visible("File my report") and tab.count(css(".firing button")) == 0
  })
}
