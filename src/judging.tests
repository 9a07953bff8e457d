import calls { ExportCall }
import test_tabs { css }
import server/scenarios { TestClient, kill, start, wait }
import ./account { signed_in }
import ./challenges { hosted_by }
import ./entries { Contest, answer, entering, small_contest }
import ./main { play }
import ./people { invited }
import ./recipes
import ./reports { deleting, reporting, revising }

// The newest report on the challenge's first entry, as this member sees it.
fn newest_report(member: TestClient, id: Str) -> Seen<Firing> {
  Seen.of(member.send(Server.recipes.get(id, 1)).firings[0])
}

pub fn striking(judge: TestClient, id: Str) -> ExportCall<()> {
  Server.judging.strike(id, newest_report(judge, id), "Wrong cone.")
}

pub fn restoring(judge: TestClient, id: Str) -> ExportCall<()> {
  Server.judging.restore(id, newest_report(judge, id))
}

test "only the host and staff who aren't competing can judge" with scenarios {
  play(() => {
    (Contest { id, hana, ann, cy, .. }, (sam, _)) = (small_contest(), invited("sam", :staff))
    cy.send(reporting(id, 1, "Iron", :miss))
    expect answer(ann, striking(ann, id)).starts_with("Only the host, or staff")
    expect answer(sam, striking(sam, id)) == "accepted"
    expect answer(cy, restoring(cy, id)).starts_with("Only the host, or staff")

    _ = sam.send(entering(id, 1, "Tin"))
    expect answer(sam, restoring(sam, id)).starts_with("Only the host, or staff")
    expect answer(hana, restoring(hana, id)) == "accepted"
  })
}

const barred = "You've acted as a judge in this challenge, so you can't enter it."

test "a judge can never enter, even once the ruling is undone and they aren't staff"
    with scenarios {
  play(() => {
    Contest { id, hana, bo, .. } = small_contest()
    ((sam, sam_id), (tess, _)) = (invited("sam", :staff), invited("tess", :staff))
    bo.send(reporting(id, 1, "Iron"))
    sam.send(striking(sam, id))
    sam.send(restoring(sam, id))
    bo.send(deleting(id, 1))
    signed_in("admin").send(Server.people.set_role(sam_id, :member))
    expect answer(sam, entering(id, 0, "Tin")) == barred
    kill()
    start([])
    expect answer(sam, entering(id, 0, "Tin")) == barred

    expect answer(sam, reporting(id, 1, "Iron")) == "accepted"
    expect answer(sam, entering(hosted_by(hana), 0, "Tin")) == "accepted"
    tess.send(reporting(id, 1, "Iron"))
    expect answer(tess, entering(id, 0, "Tin")) == "accepted"
  })
}

test "a judge can't restore their own report" with scenarios {
  play(() => {
    (Contest { id, hana, .. }, (sam, _)) = (small_contest(), invited("sam", :staff))
    hana.send(reporting(id, 1, "Iron"))
    sam.send(striking(sam, id))
    expect answer(hana, restoring(hana, id)) == "You can't judge your own report."
  })
}

test "a tester can't get round a strike" with scenarios {
  play(() => {
    Contest { id, hana, cy, .. } = small_contest()
    cy.send(reporting(id, 1, "Iron"))
    hana.send(striking(hana, id))
    expect answer(cy, revising(id, 1)) == "A judge has struck your report, so it can't be changed."
    expect answer(cy, deleting(id, 1)) == "A judge has struck your report, so it can't be changed."
    expect answer(cy, reporting(id, 1, "Iron")) == "You've already reported on this entry."
  })
}

test "a report isn't struck if it has changed since the judge read it" with scenarios {
  play(() => {
    Contest { id, hana, cy, .. } = small_contest()
    cy.send(reporting(id, 1, "Iron"))
    late_strike = striking(hana, id)
    _ = cy.send(revising(id, 1))
    expect hana.send(late_strike) fails e and e.code == "changed_elsewhere"
  })
}

test "the host strikes a report after the deadline, and restores it" with scenarios, test_tabs {
  set_time_limit(120s)
  play(() => {
    Contest { id, hana, cy, .. } = small_contest()
    cy.send(reporting(id, 1, "Iron"))
    wait(168h)
    tab = hana.open_tab("/challenges/{id}/recipes/1")
    tab.click("Strike cy's report")
    tab.type("Reason, which everyone will see", "Wrong cone.")
    tab.click("Strike it")
    expect tab.is_visible("Struck by hana: Wrong cone.")
    expect tab.texts(css(".stats dd")) == ["0", "0 successes in 0 firings", "0", "0", "0"]

    tab.click("Restore cy's report")
    expect tab.texts(css(".stats dd")) == ["100", "1 success in 1 firing", "0", "50", "50"]
  })
}
