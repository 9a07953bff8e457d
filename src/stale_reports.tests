// An outcome is chosen for one wording of a promise, and its form may be filed much later.
import test_tabs { BrowserTab, css }
import server/scenarios { TestClient, wait }
import ../share/contest { Findings, Outcome }
import ./entries { Contest, rewording, small_contest }
import ./main { play }
import ./recipes

fn filed(member: TestClient, id: Str) -> List<Findings> {
  member.send(Server.recipes.get(id, 1)).firings.map(it => it.findings)
}

fn begin_report(member: TestClient, id: Str) -> BrowserTab {
  tab = member.open_tab("/challenges/{id}/recipes/1")
  tab.click("Got the effect")
  tab.type("Clay body", "Porcelain")
  tab.type("Notes", "Green as promised")
  tab
}

fn says_it_changed(tab: BrowserTab) -> Bool { tab.screen().contains("promise has changed") }

test "a report that was begun before a rewording isn't filed at the first press"
    with scenarios, test_tabs {
  set_time_limit(120s)
  play(() => {
    Contest { id, ann, cy, .. } = small_contest()
    (is_reworded, leaves) = (each(true, false), each(true, false))
    tab = begin_report(cy, id)
    if leaves { tab.click("My bench") }
    if is_reworded { _ = ann.send(rewording(id, 1, "Iron")) }
    if leaves { tab.back() } else { tab.reload() }
    tab.click("File my report")
    if is_reworded {
      expect filed(cy, id).is_empty() and says_it_changed(tab)
      expect tab.value("Notes") == "Green as promised"
      tab.click("Didn't get it")
      tab.click("File my report")
    }

    outcome: Outcome = if is_reworded { :miss } else { :success }
    expect filed(cy, id) == [Findings { outcome, clay: "Porcelain", notes: "Green as promised" }]
  })
}
