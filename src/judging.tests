import calls { Edit, ExportCall }
import tasks
import test_tabs { BrowserTab, css }
import server/backend
import server/scenarios { TestClient, kill, start, wait }
import ./account { signed_in }
import ./challenges
import ./main { play }
import ./people { invited }
import ./recipes
import ./rules { contest_of, struck_by, withdrawn_by }
import ../share/contest
import ./board
import ./helpers/requests {
  answer, deleting, entering, hosted_by, reporting, restoring, revising, striking, withdrawing,
}
import ./helpers/setups { Contest, small_contest }

test "only the host and staff who aren't competing can judge" with scenarios {
  play(() => {
    (Contest { id, hana, ann, cy, .. }, (sam, _)) = (small_contest(), invited("sam", :staff))
    cy.send(reporting(id, 1, "Iron", :miss))
    expect answer(ann, striking(ann, id)).starts_with("Only the host, or staff")
    expect answer(sam, striking(sam, id)) == "accepted"
    expect answer(cy, restoring(cy, id)).starts_with("Only the host, or staff")

    (tess, _) = invited("tess", :staff)
    _ = tess.send(entering(id, 1, "Tin"))
    expect answer(tess, restoring(tess, id)).starts_with("Only the host, or staff")
    expect answer(hana, restoring(hana, id)) == "accepted"
  })
}

const barred = "You've acted as a judge in this challenge, so you can't enter it."

test "a judge can never enter, even once the ruling is undone and they aren't staff"
    with scenarios {
  play(() => {
    Contest { id, hana, bo, .. } = small_contest()
    ((sam, sam_id), (tess, _)) = (invited("sam", :staff), invited("tess", :staff))
    bo.send(reporting(id, 1, "Iron"))
    sam.send(striking(sam, id))
    sam.send(restoring(sam, id))
    bo.send(deleting(id, 1))
    signed_in("admin").send(Server.people.set_role(sam_id, :member))
    expect answer(sam, entering(id, 0, "Tin")) == barred
    kill()
    start([])
    expect answer(sam, entering(id, 0, "Tin")) == barred

    expect answer(sam, reporting(id, 1, "Iron")) == "accepted"
    expect answer(sam, entering(hosted_by(hana), 0, "Tin")) == "accepted"
    tess.send(reporting(id, 1, "Iron"))
    expect answer(tess, entering(id, 0, "Tin")) == "accepted"
  })
}

fn changing_terms(
  judge: TestClient,
  id: Str,
  change: fn(edit contest.Terms),
) -> ExportCall<contest.Terms> {
  was = judge.send(Server.board.get(id)).terms
  var now = copy was
  change(edit now)
  Server.challenges.change_terms(id, Edit.of(was, now))
}

test "each act of judging bars the judge, and a call that changes nothing doesn't" with scenarios {
  play(() => {
    (Contest { id, hana, cy, .. }, (sam, _)) = (small_contest(), invited("sam", :staff))
    cy.send(reporting(id, 1, "Iron"))
    sam.send(restoring(sam, id))
    _ = sam.send(changing_terms(sam, id, _ => {}))
    expect answer(sam, changing_terms(sam, id, it => it.closes_at -= 999h)) != "accepted"
    hana.send(striking(hana, id))

    act = each("nothing", "strike", "restore", "withdraw", "reword", "extend")
    match act {
      "strike" => sam.send(striking(sam, id))
      "restore" => sam.send(restoring(sam, id))
      "withdraw" => sam.send(withdrawing(id, 2, "Rutile"))
      "reword" => _ = sam.send(changing_terms(sam, id, it => it.brief = "Go blue."))
      "extend" => _ = sam.send(changing_terms(sam, id, it => it.closes_at += 1h))
      else => {}
    }

    expect answer(sam, entering(id, 0, "Tin")) == if act == "nothing" { "accepted" } else { barred }
  })
}

test "someone who judges and enters at the same time only does one" with scenarios {
  play(() => {
    (Contest { id, .. }, (sam, _)) = (small_contest(), invited("sam", :staff))
    simulate(only: [], () => {
      answers = tasks.map_index(2, i => if i == 0 {
        answer(sam, withdrawing(id, 2, "Rutile"))
      } else {
        answer(sam, entering(id, 0, "Tin"))
      })

      expect answers.count(it => it == "accepted") == 1
    })
  })
}

test "rulings that an earlier release saved bar their judges, even once they're undone" {
  var db = contest_of([(0, :cone(6)), (1, :cone(7)), (1, :cone(8))])
  db.reports.put(("c", 1, "cy"), struck_by("sam"))
  db.entries.put(("c", 2), withdrawn_by("tess"))
  db.entries.put(("c", 3), withdrawn_by("bo"))  // That's its author.
  bar_for_saved_rulings(edit db)
  db.reports.remove(("c", 1, "cy"))
  bar_for_saved_rulings(edit db)
  refusals = ["sam", "tess", "bo", "cy"].map(
    it => access.remix_refusal(db, backend.fake_user(it), "c", 0, Moment.epoch()) else ""
  )
  expect refusals == [barred, barred, "", ""]
}

test "a judge can't restore their own report" with scenarios {
  play(() => {
    (Contest { id, hana, .. }, (sam, _)) = (small_contest(), invited("sam", :staff))
    hana.send(reporting(id, 1, "Iron"))
    sam.send(striking(sam, id))
    expect answer(hana, restoring(hana, id)) == "You can't judge your own report."
  })
}

test "a tester can't get round a strike" with scenarios {
  play(() => {
    Contest { id, hana, cy, .. } = small_contest()
    cy.send(reporting(id, 1, "Iron"))
    hana.send(striking(hana, id))
    expect answer(cy, revising(id, 1)) == "A judge has struck your report, so it can't be changed."
    expect answer(cy, deleting(id, 1)) == "A judge has struck your report, so it can't be changed."
    expect answer(cy, reporting(id, 1, "Iron")) == "You've already reported on this entry."
  })
}

test "a report isn't struck if it has changed since the judge read it" with scenarios {
  play(() => {
    Contest { id, hana, cy, .. } = small_contest()
    cy.send(reporting(id, 1, "Iron"))
    late_strike = striking(hana, id)
    _ = cy.send(revising(id, 1))
    expect hana.send(late_strike) fails e and e.code == "changed_elsewhere"
  })
}

test "the host strikes a report after the deadline, and restores it" with scenarios, test_tabs {
  set_time_limit(120s)
  play(() => {
    Contest { id, hana, cy, .. } = small_contest()
    cy.send(reporting(id, 1, "Iron"))
    wait(168h)
    tab = hana.open_tab("/challenges/{id}/recipes/1")
    tab.click("Strike cy's report")
    tab.type("Reason, which everyone will see", "Wrong cone.")
    tab.click("Strike it")
    expect tab.is_visible("Struck by hana: Wrong cone.")
    expect tab.texts(css(".stats dd")) == ["0", "0 successes in 0 firings", "0", "0", "0"]

    tab.click("Restore cy's report")
    expect tab.texts(css(".stats dd")) == ["100", "1 success in 1 firing", "0", "50", "50"]
  })
}

fn is_warned(tab: BrowserTab) -> Bool {
  tab.screen().contains("you can never enter this challenge")
}

test "staff are warned before their first ruling, and then told why they can't enter"
    with scenarios, test_tabs {
  set_time_limit(120s)
  play(() => {
    (Contest { id, hana, cy, .. }, (sam, _)) = (small_contest(), invited("sam", :staff))
    cy.send(reporting(id, 1, "Iron"))
    tab = sam.open_tab("/challenges/{id}/recipes/1")
    for button in ["Withdraw", "Strike cy's report"] {
      tab.click(button)
      expect is_warned(tab)
      tab.click("Cancel")
    }

    hana.send(striking(hana, id))
    tab.reload()
    tab.click("Restore cy's report")
    expect is_warned(tab)
    tab.click("Cancel")
    expect tab.is_visible("Remix this") and tab.is_visible("Struck by hana: Wrong cone.")

    tab.click("Restore cy's report")
    tab.click("Restore it")
    expect tab.is_visible(barred) and not tab.is_visible("Remix this")
    tab.click("Strike cy's report")
    expect not is_warned(tab)
    tab.visit("/challenges/{id}/recipes/0/remix")
    expect tab.is_visible(barred) and not tab.is_visible("Enter this remix")
  })
}

test "staff are warned before they change the terms, and saving them as they are is harmless"
    with scenarios, test_tabs {
  set_time_limit(120s)
  play(() => {
    (Contest { id, .. }, (sam, _)) = (small_contest(), invited("sam", :staff))
    tab = sam.open_tab("/challenges/{id}/manage")
    tab.click("Save")
    tab.click("Manage")
    expect is_warned(tab)
    tab.type("Title", "Summer Celadon")
    tab.click("Save")
    tab.click("Manage")
    expect not is_warned(tab)
  })
}

test "only a judge who could still enter is warned" with scenarios {
  play(() => {
    Contest { id, hana, cy, .. } = small_contest()
    ((sam, _), (tess, _)) = (invited("sam", :staff), invited("tess", :staff))
    _ = tess.send(entering(id, 0, "Tin"))
    asking = Server.recipes.get(id, 1)
    expect [sam, tess, hana, cy].map(it => it.send(asking).judging_would_bar)
      == [true, false, false, false]
    hana.send(withdrawing(id, 1, "Iron"))
    expect sam.send(asking).judging_would_bar and hana.send(asking).bar_refusal is none
    wait(168h)
    expect not sam.send(asking).judging_would_bar
  })
}
