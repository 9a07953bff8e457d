import tasks
import test_tabs { BoundingBox, css }
import server/scenarios { becomes_true, kill, start, wait }
import ./account { joined }
import ./main { play }
import ./helpers/requests { deleting, entering, hosted_by, kept, reporting, revising, withdrawing }
import ./helpers/screens { is_inside, table_rows }
import ./helpers/setups { Contest, busy_contest, small_contest }

test "the points follow a report as it's filed, changed and deleted" with scenarios {
  play(() => {
    Contest { id, hana, ann, cy, .. } = small_contest(award: 7)
    cy.send(reporting(id, 2, "Rutile"))
    ann.send(reporting(id, 2, "Rutile"))
    expect kept(hana, id) == [2, 4, 8]
    cy.send(deleting(id, 2))
    expect kept(hana, id) == [1, 2, 4]
    _ = ann.send(revising(id, 2))
    expect kept(hana, id) == [0, 0, 0]
  })
}

test "reports that arrive together all count, and last through a restart" with scenarios {
  play(() => {
    contest = small_contest()
    testers = [contest.hana, contest.ann, contest.cy]
    _ = simulate(
      only: [],
      () => tasks.map_index(3, i => testers[i].post_call(reporting(contest.id, 2, "Rutile"))),
    )
    kill()
    start([])
    expect kept(contest.hana, contest.id) == [75, 75, 150]
  })
}

test "a report counts once, even if the server crashes or its disk fails" with scenarios {
  play(() => {
    contest = small_contest()
    same_call = contest.cy.with_header("idempotency-key", "first")
    _ = simulate(() => same_call.post_call(reporting(contest.id, 2, "Rutile")))
    same_call.send(reporting(contest.id, 2, "Rutile"))
    expect kept(contest.hana, contest.id) == [25, 25, 50]
  })
}

test "a report counts only in its own challenge" with scenarios {
  play(() => {
    contest = small_contest()
    other = Contest { ..contest, id: hosted_by(contest.hana, award: 10) }
    _ = other.ann.send(entering(other.id, 0, "Iron"))
    for id in [contest.id, other.id] { contest.cy.send(reporting(id, 1, "Iron")) }
    expect kept(contest.hana, contest.id) == [50, 50, 0] and kept(other.hana, other.id) == [5, 5]
  })
}

// ## Through the page

test "the standings rank members by what they kept, and follow new reports"
    with scenarios, test_tabs {
  set_time_limit(120s)
  play(() => {
    Contest { id, hana, ann, cy, .. } = busy_contest()
    tab = ann.open_tab("/challenges/{id}")
    tab.click("Standings")
    expect table_rows(tab) == [
      "1 | cy | 1 | 200 | 0 | 100 | 100",
      "2 | ann you | 2 | 100 | 50 | 74 | 76",
      "3 | bo | 1 | 0 | 100 | 50 | 50",
    ]
    expect tab.has_text(css("#balance"), "Of 300 points earned, members kept 226. The other 74 ")

    for tester in [hana, cy] { tester.send(reporting(id, 2, "Rutile")) }
    expect becomes_true(5s, () => table_rows(tab)[0] == "1 | bo | 1 | 200 | 100 | 150 | 150")
  })
}

test "a challenge shows its totals, and each entry's" with scenarios, test_tabs {
  set_time_limit(120s)
  play(() => {
    Contest { id, ann, .. } = busy_contest()
    tab = ann.open_tab("/challenges/{id}?show=entries")
    expect tab.texts(css(".stats dd"))[..6]
      == ["4", "from 3 members", "5", "3 got the effect", "300", "100 for each success"]
    expect table_rows(tab) == [
      "#3 Tin Comes out Tin | Add 2 Tin | cy | 2 | 2 | 100",
      "#2 Rutile Comes out Rutile | Add 2 Rutile | bo | 0 | 0 | 50",
      "#4 Talc Comes out Talc | Add 2 Talc | ann | 2 | 1 | 50",
      "#1 Iron Comes out Iron | Add 2 Iron | ann | 1 | 0 | 26",
    ]
  })
}

test "a challenge with no entries says so" with scenarios, test_tabs {
  set_time_limit(120s)
  play(() => {
    hana = joined("hana")
    tab = hana.open_tab("/challenges/{hosted_by(hana)}?show={each("entries", "standings")}")
    expect tab.is_visible("Nobody has entered yet.")
  })
}

test "the tree joins each entry to its parent, and shows what it kept and passed up"
    with scenarios, test_tabs {
  set_time_limit(120s)
  play(() => {
    Contest { id, ann, .. } = busy_contest()
    tab = ann.open_tab("/challenges/{id}")
    expect tab.texts(css(".node strong")) == ["Leach", "Iron", "Rutile", "Tin", "Talc"]
    expect tab.texts(css(".node b")) == ["74 kept", "26 kept", "50 kept", "100 kept", "50 kept"]
    expect tab.texts(css(".branch text")) == ["24", "50", "100", "50"]
    expect tab.texts(css(".node.mine strong")) == ["Iron", "Talc"]

    (cards, branches) =
      (tab.bounding_boxes(css(".node a")), tab.bounding_boxes(css(".branch path")))
    for i, parent in [0, 1, 2, 0] { expect joins(branches[i], cards[parent], cards[i + 1]) }

    tab.click(css(".node strong", text: "Tin"))
    expect tab.address() == "/challenges/{id}/recipes/3"
  })
}

// Whether a branch runs from the middle of the parent's right side to that of the child's left.
fn joins(branch: BoundingBox, parent: BoundingBox, child: BoundingBox) -> Bool {
  gaps = [
    branch.x - (parent.x + parent.width),
    branch.x + branch.width - child.x,
    branch.y - (min(parent.y, child.y) + child.height / 2.0),
    branch.height - (parent.y - child.y).abs(),
  ]
  gaps.all(gap => gap.abs() < 1.0)
}

test "a tree of any shape opens large enough to read, at its starting recipe"
    with scenarios, test_tabs {
  set_time_limit(120s)
  play(() => {
    (ann, id) = (joined("ann"), hosted_by(joined("hana")))

    // The tree is a line, a bush or a fan.
    remixes_each = each(1, 2, 40)
    for i in 0..40 {
      _ = ann.send(entering(id, Size(i / remixes_each), "Stain {i}", :schedule("Hold {i}")))
    }

    tab = ann.open_tab("/")
    for width in [390, 1280] {
      tab.resize(width, 800)
      tab.visit("/challenges/{id}")
      wait(1s)
      (frame, cards) = (tab.bounding_box(css(".drawing")), tab.bounding_boxes(css(".node a")))
      expect cards[0].width >= 195.0 and is_inside(cards[0], frame)
      expect not tab.overflows_horizontally(css("main"))

      tab.focus(css(".node a", showing: "Stain 38"))
      tab.press("tab")
      wait(1s)
      expect is_inside(tab.bounding_box(css(".node a:focus")), tab.bounding_box(css(".drawing")))

      if tab.is_enabled("Show all") { tab.click("Show all") }
      wait(1s)
      expect is_inside(tab.bounding_box(css("#tree")), tab.bounding_box(css(".drawing")))
    }
  })
}

test "a member is offered the least fired entries that they may test" with scenarios, test_tabs {
  set_time_limit(120s)
  play(() => {
    Contest { id, hana, cy, .. } = busy_contest()
    tab = cy.open_tab("/challenges/{id}")
    expect tab.texts(css("#suggestions a")) == ["Rutile", "Iron", "Talc"]

    cy.send(reporting(id, 1, "Iron", :miss))
    wait(1s)
    hana.send(reporting(id, 2, "Rutile"))
    wait(3s)
    expect tab.texts(css("#suggestions a")) == ["Rutile", "Talc"]
    latest = tab.texts(css("#latest li"))
    expect latest.size == 5
    expect latest[..2] == ["Rutile Fired by hana Got the effect", "Iron Fired by cy Didn't get it"]
  })
}

test "nobody leads without points, and a tie at the deadline is a shared win"
    with scenarios, test_tabs {
  set_time_limit(120s)
  play(() => {
    Contest { id, hana, cy, .. } = small_contest()
    _ = cy.send(entering(id, 0, "Tin"))
    expect cy.send(Server.board.get(id)).leaders.is_empty()

    hana.send(reporting(id, 2, "Rutile"))
    hana.send(reporting(id, 3, "Tin"))
    wait(168h)
    expect cy.open_tab("/challenges/{id}").is_visible("bo and cy shared the win")
  })
}

test "a phone also gets the tree as a list" with scenarios, test_tabs {
  set_time_limit(120s)
  play(() => {
    Contest { id, ann, .. } = busy_contest()
    tab = ann.open_tab("/challenges/{id}")
    tab.resize(390, 1600)
    wait(1s)
    expect tab.texts(css("[role=treeitem][aria-level='2']")) == ["Iron 26 kept", "Talc 50 kept"]
    tab.click(css("[role=treeitem][aria-level='4']"))
    expect tab.address() == "/challenges/{id}/recipes/3"
  })
}

test "a withdrawn entry is marked, and keeps its points" with scenarios, test_tabs {
  set_time_limit(120s)
  play(() => {
    Contest { id, cy, .. } = busy_contest()
    cy.send(withdrawing(id, 3, "Tin"))
    tab = cy.open_tab("/challenges/{id}")
    expect tab.texts(css(".node.withdrawn strong, .node.withdrawn b")) == ["Tin", "100 kept"]
    tab.click("Entries")
    expect table_rows(tab)[0].starts_with("#3 Tin withdrawn")
      and tab.count(css("tbody .badge")) == 1
  })
}
