import calls { Seen }
import time
import server/scenarios { kill, start, wait }
import ./account { joined }
import ./challenges { celadon_challenge, hosted_by }
import ./entries { answer, entering, withdrawing }
import ./main { play }

// A scene starts on Monday 2027-03-01, just after 09:00.
fn wait_until(moment: Str) {
  wait((time.parse(moment) else panic("that's a time")) - Clock.now())
}

test "a member makes 50 entries in 24 hours, over all challenges and across a restart"
    with scenarios {
  set_time_limit(120s)
  play(() => {
    (hana, ann, bo) = (joined("hana"), joined("ann"), joined("bo"))
    ids = [hosted_by(hana), hosted_by(hana)]
    wait_until("2027-03-01T10:00:00Z")
    for n in 0..50 { _ = ann.send(entering(ids[Int(n >= 30)], 0, "Stain {n}")) }
    ann.send(withdrawing(ids[0], 1, "Stain 0"))
    for id in ids {
      expect answer(ann, entering(id, 0, "Tin"))
        .starts_with("You can make 50 entries in 24 hours. Try again at 2027-03-02T10:00:00")
    }

    expect answer(bo, entering(ids[0], 0, "Zinc")) == "accepted"
    kill()
    start([])
    wait_until("2027-03-02T09:59:59Z")
    expect answer(ann, entering(ids[0], 0, "Tin")).starts_with("You can make 50 entries")
    wait(2s)
    expect answer(ann, entering(ids[0], 0, "Tin")) == "accepted"
  })
}

test "a member hosts five challenges in 24 hours, apart from any that are deleted" with scenarios {
  play(() => {
    (hana, hosting) = (joined("hana"), Server.challenges.host(celadon_challenge()))
    var ids = List<Text>()
    for _ in 0..5 {
      ids.push(hana.send(hosting))
      wait(10m)
    }

    expect answer(hana, hosting)
      .starts_with("You can host 5 challenges in 24 hours. Try again at 2027-03-02T09:00")
    terms = hana.send(Server.challenges.settings(ids[2])).terms
    hana.send(Server.challenges.delete(ids[2], Seen.of(terms)))
    expect answer(hana, hosting) == "accepted"

    start(["DAILY_CHALLENGES=8"])
    for _ in 0..3 { expect answer(hana, hosting) == "accepted" }
    expect answer(hana, hosting).starts_with("You can host 8 challenges")
  })
}
