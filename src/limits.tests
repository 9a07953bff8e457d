import calls { Seen }
import random
import tasks
import test_tabs { BrowserTab, css, open_blank_tab }
import time
import server/scenarios { kill, start, wait }
import ./account { joined, sign_in_by_form }
import ./challenges
import ./main { play, play_with }
import ./people { invited }
import ./helpers/requests { answer, celadon_challenge, entering, hosted_by, withdrawing }
import ./helpers/setups { Contest, small_contest }

// A scene starts on Monday 2027-03-01, just after 09:00.
fn wait_until(moment: Str) {
  wait((time.parse(moment) else panic("that's a time")) - Clock.now())
}

test "a member makes 50 entries in 24 hours, over all challenges and across a restart"
    with scenarios {
  set_time_limit(120s)
  play(() => {
    (hana, ann, bo) = (joined("hana"), joined("ann"), joined("bo"))
    ids = [hosted_by(hana), hosted_by(hana)]
    wait_until("2027-03-01T10:00:00Z")
    for n in 0..50 { _ = ann.send(entering(ids[Int(n >= 30)], 0, "Stain {n}")) }
    ann.send(withdrawing(ids[0], 1, "Stain 0"))
    for id in ids {
      expect answer(ann, entering(id, 0, "Tin"))
        .starts_with("You can make 50 entries in 24 hours. Try again at 2027-03-02T10:00:00")
    }

    expect answer(bo, entering(ids[0], 0, "Zinc")) == "accepted"
    kill()
    start([])
    wait_until("2027-03-02T09:59:59Z")
    expect answer(ann, entering(ids[0], 0, "Tin")).starts_with("You can make 50 entries")
    wait(2s)
    expect answer(ann, entering(ids[0], 0, "Tin")) == "accepted"
  })
}

test "a member hosts five challenges in 24 hours, apart from any that are deleted" with scenarios {
  play(() => {
    (hana, hosting) = (joined("hana"), Server.challenges.host(celadon_challenge()))
    var ids = List<Text>()
    for _ in 0..5 {
      ids.push(hana.send(hosting))
      wait(10m)
    }

    expect answer(hana, hosting)
      .starts_with("You can host 5 challenges in 24 hours. Try again at 2027-03-02T09:00")
    terms = hana.send(Server.challenges.settings(ids[2])).terms
    hana.send(Server.challenges.delete(ids[2], Seen.of(terms)))
    expect answer(hana, hosting) == "accepted"

    start(["DAILY_CHALLENGES=8"])
    for _ in 0..3 { expect answer(hana, hosting) == "accepted" }
    expect answer(hana, hosting).starts_with("You can host 8 challenges")
  })
}

test "calls that arrive together don't get past a limit" with scenarios {
  play_with(["DAILY_ENTRIES=1", "DAILY_CHALLENGES=1"], () => {
    (hana, ann) = (joined("hana"), joined("ann"))
    (id, is_hosting) = (hosted_by(hana), each(false, true))
    simulate(only: [], () => {
      answers = tasks.map_index(3, i => if is_hosting {
        answer(ann, Server.challenges.host(celadon_challenge()))
      } else {
        answer(ann, entering(id, 0, "Stain {i}"))
      })

      expect answers.count(it => it == "accepted") == 1
      expect answers.count(it => it.contains("in 24 hours")) == 2
    })
  })
}

data Made { member: Size, is_hosting: Bool, hour: Int }

// Each wait is a whole number of hours, and the calls take far less, so the model counts in hours.
test "just the calls that are within the limits are accepted, and the rest are told when" (
  seed: u32,
) with scenarios {
  set_time_limit(5m)
  play(() => {
    (members, hana) = ([joined("ann"), invited("sam", :staff).0], joined("hana"))
    (ids, began) = ([hosted_by(hana), hosted_by(hana)], Clock.now())
    var made = List<Made>(), hour = 0, limits = [0, 0], dice = random.new(seed)
    for turn in 0..60 {
      if turn % 20 == 0 {
        limits = [1 + dice.below(4), 1 + dice.below(4)]
        kill()
        start(["DAILY_ENTRIES={limits[0]}", "DAILY_CHALLENGES={limits[1]}"])
      }

      if turn % 5 == 4 {
        hours = [1, 5, 6, 12][dice.below(4)]
        wait(1h * hours, jumps: 1)
        hour += hours
      }

      (member, is_hosting) = (dice.below(2), dice.below(2) == 0)
      said = if is_hosting {
        answer(members[member], Server.challenges.host(celadon_challenge()))
      } else {
        answer(members[member], entering(ids[dice.below(2)], 0, "Stain {turn}"))
      }

      theirs = made.filter(it => it.member == member and it.is_hosting == is_hosting)
      var free = hour
      while theirs.count(it => free < it.hour + 24) >= limits[Int(is_hosting)] { free += 1 }
      if free == hour {
        expect said == "accepted"
        made.push(Made { member, is_hosting, hour })
      } else {
        expect said.contains("Try again at {"{began + 1h * free}"[..13]}")
      }
    }
  })
}

// ## Through the page

fn open_in_tokyo(name: Str, address: Str) -> BrowserTab {
  tab = open_blank_tab()
  tab.set_time_zone("Asia/Tokyo")
  tab.visit(address)
  sign_in_by_form(tab, name, "a-password")
  tab
}

test "a refused remix stays in its form, with the member's own time to try again"
    with scenarios, test_tabs {
  set_time_limit(120s)
  play_with(["DAILY_ENTRIES=1"], () => {
    Contest { id, cy, .. } = small_contest()
    tab = open_in_tokyo("cy", "/challenges/{id}/recipes/1/remix")
    tab.type("Recipe name", "Moss")
    tab.type("Promised effect", "A soft green")
    tab.type("What changes?", "Add a material")
    tab.type("New material", "Ochre")
    tab.type("Amount, in parts", "1.5")
    wait_until("2027-03-01T10:00:00.500Z")
    _ = cy.send(entering(id, 0, "Tin"))
    tab.click("Enter this remix")
    expect tab.texts(css(".form-error"))
      == ["You can make 1 entry in 24 hours. Try again at Mar 2, 2027, 7:00:01 PM."]
    expect tab.value("Recipe name") == "Moss" and tab.value("New material") == "Ochre"

    wait(24h)
    tab.click("Enter this remix")
    expect tab.is_visible("Entry #4 · Add 1.5 Ochre · by cy")
  })
}

test "a refused challenge stays in its form" with scenarios, test_tabs {
  set_time_limit(120s)
  play(() => {
    hana = joined("hana")
    wait_until("2027-03-01T10:00:00.500Z")
    for _ in 0..5 { _ = hosted_by(hana) }
    tab = open_in_tokyo("hana", "/host")
    typed = [
      ("Title", "Ash Wednesday"),
      ("Deadline", "2027-04-01T18:00"),
      ("Recipe name", "Simple Ash"),
      ("How it comes out", "Olive"),
      ("Material 1", "Creek clay"),
      ("Amount 1", "50"),
    ]
    for (field, text) in typed { tab.type(field, text) }
    tab.click("Post the challenge")
    expect tab.texts(css(".form-error"))
      == ["You can host 5 challenges in 24 hours. Try again at Mar 2, 2027, 7:00:01 PM."]
    for (field, text) in typed { expect tab.value(field) == text }
  })
}
