// An outcome is chosen for one wording of a promise, and its form may be filed much later.
import calls { Edit }
import colors
import test_tabs { BrowserTab, css }
import server/scenarios { TestClient, wait }
import ../share/contest { Findings, Outcome }
import ../share/glaze { Promise, promise_of }
import ./entries
import ./main { play }
import ./helpers/requests { findings_on, rewording }
import ./helpers/screens { wordings }
import ./helpers/setups { Club, Contest, loaded_club, small_contest }

fn begin_report(member: TestClient, id: Str) -> BrowserTab {
  tab = member.open_tab("/challenges/{id}/recipes/1")
  tab.click("Got the effect")
  tab.type("Clay body", "Porcelain")
  tab.type("Notes", "Green as promised")
  tab
}

fn says_it_changed(tab: BrowserTab) -> Bool { tab.screen().contains("promise has changed") }

test "a report that was begun before a rewording isn't filed at the first press"
    with scenarios, test_tabs {
  set_time_limit(120s)
  play(() => {
    Contest { id, ann, cy, .. } = small_contest()
    (is_reworded, leaves) = (each(true, false), each(true, false))
    tab = begin_report(cy, id)
    if leaves { tab.click("My bench") }
    if is_reworded { _ = ann.send(rewording(id, 1, "Iron", "Jade")) }
    if leaves { tab.back() } else { tab.reload() }
    tab.click("File my report")
    if is_reworded {
      expect findings_on(cy, id, 1).is_empty() and says_it_changed(tab)
      expect tab.value("Notes") == "Green as promised"
      tab.click("Didn't get it")
      tab.click("File my report")
    }

    outcome: Outcome = if is_reworded { :miss } else { :success }
    expect findings_on(cy, id, 1)
      == [Findings { outcome, clay: "Porcelain", notes: "Green as promised" }]
  })
}

// ## However the tester gets back

type Way = staying | offline | link | back | reload | closing

// Each differs from the first in one part. The last has what a field might tidy away.
type Wording = first | name | effect | color | surface | untidy

fn Wording.promise(self) -> Promise {
  iron = promise_of("Iron")
  match self {
    :first => iron
    :name => Promise { ..iron, name: "Gold" }
    :effect => Promise { ..iron, effect: "Gold" }
    :color => Promise { ..iron, color: colors.rgb(200, 160, 40) }
    :surface => Promise { ..iron, surface: :matte }
    :untidy => Promise { ..iron, effect: " Comes out\r\nIron\n", color: iron.color.with_alpha(9) }
  }
}

// Returns the tab that has the form afterwards.
fn go_and_return(tester: TestClient, tab: BrowserTab, way: Way, meanwhile: fn()) -> BrowserTab {
  address = tab.address()
  match way {
    :offline => tab.set_network(:offline)
    :link => tab.click(css("#remixes a"))
    :back => tab.click("My bench")
    :closing => tab.close()
    :staying | :reload => {}
  }

  meanwhile()
  match way {
    :staying => {}
    :offline => tab.set_network(:ok)
    :link => tab.click(css(".breadcrumbs a[href='{address}']"))
    :back => tab.back()
    :reload => tab.reload()
    :closing => return tester.open_tab(address)
  }

  wait(if way is :offline { 1m } else { 3s })
  tab
}

type Settling = confirm | choose_the_same | choose_the_other

test "an outcome is filed at one press for its own wording, and for another only once it's settled" (
  chosen_for: Wording,
  trips: [(Way, Wording); 2],
  settling: Settling,
) with scenarios, test_tabs {
  set_time_limit(5m)
  play(() => {
    Contest { id, ann, cy, .. } = small_contest()
    _ = ann.send(Server.entries.reword(id, 1, Edit.of(promise_of("Iron"), chosen_for.promise())))
    var tab = begin_report(cy, id), wording = chosen_for
    for (way, next) in trips {
      change = Server.entries.reword(id, 1, Edit.of(wording.promise(), next.promise()))
      tab = go_and_return(cy, tab, way, () => { _ = ann.send(change) })
      wording = next
    }

    expect says_it_changed(tab) == (wording != chosen_for)
    var outcome = Outcome.success
    if wording != chosen_for {
      tab.double_click("File my report")
      tab.click("File my report")
      expect findings_on(cy, id, 1).is_empty()
      if settling is :choose_the_other { outcome = :miss }
      tab.click(if settling is :confirm { "Keep my answer" } else { outcome.label })
      expect not says_it_changed(tab)
    }

    tab.click("File my report")
    expect findings_on(cy, id, 1)
      == [Findings { outcome, clay: "Porcelain", notes: "Green as promised" }]
  })
}

test "a rewording that the page hasn't heard of, or that came before the choice, stops one press"
    with scenarios, test_tabs {
  set_time_limit(120s)
  play(() => {
    Contest { id, ann, cy, .. } = small_contest()
    tab = cy.open_tab("/challenges/{id}/recipes/1")
    has_heard = each(false, true)
    if not has_heard { tab.click("Got the effect") }
    _ = ann.send(rewording(id, 1, "Iron", "Jade"))
    if has_heard {
      wait(3s)
      tab.click("Got the effect")
    }

    tab.click("File my report")
    expect findings_on(cy, id, 1).is_empty()
    tab.click("Got the effect")
    tab.click("File my report")
    expect findings_on(cy, id, 1).size == 1
  })
}

test "a promise that's put back as it was needs no confirming" with scenarios, test_tabs {
  set_time_limit(120s)
  play(() => {
    Contest { id, ann, cy, .. } = small_contest()
    tab = begin_report(cy, id)
    for (was, now) in [("Iron", "Gold"), ("Gold", "Iron")] {
      _ = ann.send(rewording(id, 1, was, now))
      wait(3s)
    }

    tab.click("File my report")
    expect findings_on(cy, id, 1).size == 1
  })
}

test "a report that's filed leaves no draft, even if its reply is lost" with scenarios, test_tabs {
  set_time_limit(120s)
  play(() => {
    Contest { id, cy, .. } = small_contest()
    tab = begin_report(cy, id)
    if each(false, true) { tab.set_network(:lost_reply(1)) }
    tab.click("File my report")
    if each(false, true) { tab.reload() }
    wait(45s)
    expect findings_on(cy, id, 1).size == 1
      and tab.screen().split_text("Green as promised").list().size == 2
    tab.click("Delete report")
    tab.click("Delete")
    expect tab.value("Notes") == "" and not tab.is_checked("Got the effect")
  })
}

test "an answer that was kept for one wording is asked about again for the next"
    with scenarios, test_tabs {
  set_time_limit(120s)
  play(() => {
    Club { woodash, ann, cy, .. } = loaded_club()
    tab = cy.open_tab("/challenges/{woodash}/recipes/1")
    tab.click("Got the effect")
    tab.click("My bench")
    _ = ann.send(rewording(woodash, 1, "Ashen", "Gold"))
    tab.back()
    tab.click("Keep my answer")
    _ = ann.send(rewording(woodash, 1, "Gold", "Bronze"))
    if each(false, true) { wait(3s) }
    tab.click("File my report")
    expect findings_on(cy, woodash, 1).is_empty()
    expect wordings(tab)
      == ["When you chose Gold, glossy: “Comes out Gold”", "Now Bronze, glossy: “Comes out Bronze”"]
    tab.click("Keep my answer")
    tab.click("File my report")
    expect findings_on(cy, woodash, 1).map(it => it.outcome) == [Outcome.success]
  })
}
