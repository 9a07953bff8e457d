import calls { ExportCall }
import tasks
import server/scenarios { wait }
import ../share/contest { Outcome }
import ../share/glaze { promise_of }
import ./entries { Contest, answer, small_contest }
import ./main { play }

pub fn found(outcome: Outcome) -> Findings { Findings { outcome, clay: "Porcelain", notes: "" } }

// `name` is the entry's, from which this works out the promise that the tester has read.
pub fn reporting(id: Str, number: Size, name: Str, outcome: Outcome = :success) -> ExportCall<()> {
  Server.reports.file(id, number, Seen.of(promise_of(name)), found(outcome))
}

pub fn revising(id: Str, number: Size) -> ExportCall<Findings> {
  Server.reports.revise(id, number, Edit.of(found(:success), found(:miss)))
}

pub fn deleting(id: Str, number: Size) -> ExportCall<()> {
  Server.reports.delete(id, number, Seen.of(found(:success)))
}

test "nobody tests their own entry, or the starting recipe" with scenarios {
  play(() => {
    Contest { id, hana, ann, .. } = small_contest()
    expect answer(ann, reporting(id, 1, "Iron"))
      == "This is your entry, so it's for others to test."
    expect ann.send(reporting(id, 0, "Leach")) fails e and e.kind is :not_found
    expect answer(ann, reporting(id, 2, "Rutile")) == "accepted"
    expect answer(hana, reporting(id, 1, "Iron")) == "accepted"
  })
}

test "a member who reports five times at once is counted once" with scenarios {
  play(() => {
    Contest { id, cy, .. } = small_contest()
    simulate(only: [], () => {
      answers = tasks.map_index(5, _ => answer(cy, reporting(id, 1, "Iron")))
      expect answers.count(it => it == "accepted") == 1
      expect answers.count(it => it == "You've already reported on this entry.") == 4
    })
  })
}

test "a report is changed or deleted by its tester, from a screen that's up to date"
    with scenarios {
  play(() => {
    Contest { id, bo, cy, .. } = small_contest()
    cy.send(reporting(id, 1, "Iron"))
    expect answer(bo, revising(id, 1)) == "You have no report on this entry."
    expect answer(bo, deleting(id, 1)) == "You have no report on this entry."
    expect cy.send(revising(id, 1)).outcome is :miss
    expect cy.send(deleting(id, 1)) fails e and e.code == "changed_elsewhere"
  })
}

test "no report is filed, changed or deleted after the deadline" with scenarios {
  play(() => {
    Contest { id, bo, cy, .. } = small_contest()
    cy.send(reporting(id, 1, "Iron"))
    wait(168h)
    expect answer(bo, reporting(id, 1, "Iron")) == "This challenge has closed."
    expect answer(cy, revising(id, 1)) == "This challenge has closed."
    expect answer(cy, deleting(id, 1)) == "This challenge has closed."
  })
}
