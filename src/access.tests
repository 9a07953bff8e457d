import calls { Edit, Seen }
import server/access_test { Customer }
import server/scenarios { Reply, TestClient, anonymous }
import server/two_worlds
import ../share/contest { Terms }
import ../share/glaze { promise_of }
import ./account { joined, signed_in }
import ./challenges
import ./loading
import ./main { play_with }
import ./moving
import ./people { id_of, invited }
import ./photos
import ./reports { NewReport }
import ./helpers/requests {
  accepting, adding_photo, adding_tile, entering, hosted_by, moving_tile, photo_id, reporting,
  restoring, rewording, starting, striking, unloading_tiles, withdrawing,
}

// These tests make each call many times, and would stop reaching the routes at a daily limit.
fn play(scene: fn()) {
  play_with(["DAILY_ENTRIES=1000", "DAILY_CHALLENGES=1000"], scene)
}

// This fails if a user can see or change what's another's, or use what's only for staff. It finds
// each export by itself. What every member is meant to share is listed here.
test "each route keeps users apart" with scenarios {
  set_time_limit(5m)
  access_test.run(play, set_up_users, [
    :shared("/_calls/account/join"),
    :shared("/_calls/reset/*"),
    :shared("/_calls/lobby/list"),
    :shared("/_calls/board/get"),
    :shared("/_calls/recipes/get"),
    :shared("/_calls/entries/enter"),
    :shared("/_calls/reports/file"),
    :shared("/photos/*"),

    // Anyone's entry can go on a load. The load itself still has to be the caller's.
    :shared_input("/_calls/loading/*", "id"),
    :shared_reply("/_calls/loading/what_fits"),
    :shared_reply("/_calls/tiles/get"),
  ])
}

// The test above lets a `:shared` route send anything. This one plays a scene twice, changing only
// a secret, and fails if any route then sends an outsider something different.
test "only staff can tell what a member's email address is" with scenarios {
  set_time_limit(5m)
  two_worlds.run(play, worlds => {
    (admin, (bo, _)) = (signed_in("admin"), invited("bo"))
    _ = worlds.secretly_either(
      owner: admin,
      outsiders: [bo, anonymous()],
      () => admin.post_call(Server.people.invite("Ann", "ann@example.com", :member)),
      () => admin.post_call(Server.people.invite("Ann", "amy@example.com", :member)),
    )

    take_part(bo, admin)
  })
}

test "other members can't tell what a struck report says" with scenarios {
  set_time_limit(5m)
  two_worlds.run(play, worlds => {
    (hana, (ann, _), cy) = (joined("hana"), invited("ann"), joined("cy"))
    id = hosted_by(hana)
    _ = ann.send(entering(id, 0, "Iron"))
    _ = worlds.secretly_either(
      owner: cy,
      outsiders: [ann, anonymous()],
      () => file_and_strike(cy, hana, id, "rude"),
      () => file_and_strike(cy, hana, id, "vile"),
    )

    take_part(ann, hana)
  })
}

test "other members, even staff who have entered, can't tell that a struck report has a photo"
    with scenarios {
  set_time_limit(5m)
  two_worlds.run(play, worlds => {
    (hana, (sam, _), cy) = (joined("hana"), invited("sam", :staff), joined("cy"))
    id = hosted_by(hana)
    _ = sam.send(entering(id, 0, "Iron"))
    cy.send(reporting(id, 1, "Iron"))
    _ = worlds.secretly_either(
      owner: cy,
      outsiders: [sam, anonymous()],
      () => {
        cy.send(adding_photo(id))
        hana.post_call(striking(hana, id))
      },
      () => {
        // An upload uses up an id, so both worlds have one.
        cy.send(adding_photo(id))
        cy.send(Server.photos.remove(id, 1, Seen.of(photo_id(cy, id))))
        hana.post_call(striking(hana, id))
      },
    )

    take_part(sam, hana)
    sam.send(Server.people.invite("Guest", "guest@example.com", :member))
    sam.send(Server.people.withdraw(id_of(sam, "guest")))
  })
}

test "nobody else, not even an admin, can tell that a member has a load" with scenarios {
  set_time_limit(5m)
  two_worlds.run(play, worlds => {
    (hana, cy, admin) = (joined("hana"), joined("cy"), signed_in("admin"))
    id = hosted_by(hana)
    _ = admin.send(entering(id, 0, "Iron"))
    _ = worlds.secretly(owner: cy, outsiders: [hana, admin, anonymous()], () => {
      cy.post_call(adding_tile(cy.send(starting("Friday")), id, 1, "Iron"))
    })

    // What's made afterwards mustn't give it away either, as by its id.
    take_part(hana, admin)
    take_part(admin, hana)
    admin.send(Server.people.invite("Guest", "guest@example.com", :member))
    admin.send(Server.people.withdraw(id_of(admin, "guest")))
  })
}

fn file_and_strike(tester: TestClient, judge: TestClient, id: Str, words: Str) -> Reply {
  findings = NewReport { outcome: :miss, clay: words, notes: words }
  tester.send(Server.reports.file(id, 1, Seen.of(promise_of("Iron")), findings))
  judge.post_call(striking(judge, id))
}

// List what a lower role may use after `except`, so that a route that's added later is refused too.
const only_for_admins = """
  /_calls/people/* except /_calls/people/list /_calls/people/invite /_calls/people/withdraw
  /_calls/people/set_disabled
  """

// This is called for each of two users, on one server. If the test can't make an export work, it
// prints a line to add here, and a release waits for that.
fn set_up_users(name: Str) -> Customer {
  (user, signed_out, admin) = (joined(name), joined("old-{name}"), signed_in("admin"))
  expect signed_out.post("/_calls/sign_out", "").status() == 204
  ((clerk, _), (leaver, leaver_id)) =
    (invited("clerk-{name}", :staff), invited("left-{name}", :staff))
  take_part(user, clerk, "{name}'s load")
  judge_a_report(user, clerk, admin)
  manage_a_challenge(user)
  admin.send(Server.people.invite("Guest", "guest-{name}@example.com", :member))
  admin.send(Server.people.withdraw(id_of(admin, "guest-{name}")))
  Customer {
    people: [user],
    staff: [copy admin, copy clerk],  // They may see every user's data.
    staff_only: ["/_calls/people/*"],
    refused: [(signed_out, "/_calls/account/my_name"), (clerk, only_for_admins)],
    leavers: [(leaver, admin.new_call(Server.people.set_disabled(leaver_id, true)))],
  }
}

// Has a member make the calls whose arguments these tests can't make up.
fn take_part(member: TestClient, partner: TestClient, load_name: Str = "Friday") {
  id = hosted_by(member)
  _ = partner.send(entering(id, 0, "Iron"))
  member.send(reporting(id, 1, "Iron"))
  member.send(adding_photo(id))
  _ = member.get("/photos/{photo_id(member, id)}")

  other_id = hosted_by(partner)
  for name in ["Tin", "Talc"] { _ = member.send(entering(other_id, 0, name)) }
  _ = member.send(rewording(other_id, 1, "Tin", "Jade"))
  member.send(withdrawing(other_id, 2, "Talc"))

  load_id = member.send(starting(load_name))
  _ = partner.send(entering(id, 0, "Zinc"))
  member.send(Server.loading.remove(load_id, member.send(adding_tile(load_id, id, 2, "Zinc"))))
  tile = member.send(adding_tile(load_id, id, 2, "Zinc"))
  spare_id = member.send(starting("{load_name} again"))
  _ = member.send(Server.moving.targets(load_id, tile))
  member.send(moving_tile(load_id, tile, spare_id))
  member.send(moving_tile(spare_id, tile, load_id))
  member.send(accepting(load_id, tile, "Zinc"))
  member.send(unloading_tiles(load_id, [tile]))
  _ = member.send(Server.loading.places(id))
}

fn judge_a_report(host: TestClient, author: TestClient, tester: TestClient) {
  id = hosted_by(host)
  _ = author.send(entering(id, 0, "Iron"))
  tester.send(reporting(id, 1, "Iron"))
  host.send(striking(host, id))
  host.send(restoring(host, id))
}

fn manage_a_challenge(host: TestClient) {
  id = hosted_by(host)
  terms = host.send(Server.challenges.settings(id)).terms
  renamed =
    host.send(Server.challenges.change_terms(id, Edit.of(terms, Terms { ..terms, title: "Shino" })))
  host.send(Server.challenges.close(id, Seen.of(renamed)))
  host.send(Server.challenges.delete(id, Seen.of(host.send(Server.challenges.settings(id)).terms)))
}
