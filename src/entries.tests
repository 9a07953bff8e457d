import calls { ExportCall }
import tasks
import server/scenarios { TestClient, kill, start, wait }
import ../share/glaze { promise_of }
import ../share/tweak { adding }
import ./account { joined }
import ./challenges { hosted_by }
import ./main { play }

// The entry adds a material, and is named after it.
pub fn entering(id: Str, parent: Size, name: Str) -> ExportCall<Size> {
  Server.entries.enter(id, parent, NewEntry { tweak: adding(name), promise: promise_of(name) })
}

pub data Contest { id: Text, hana: TestClient, ann: TestClient, bo: TestClient, cy: TestClient }

// Hana hosts. Ann's Iron (1) is a remix of the starting recipe, and Bo's Rutile (2) is one of Iron.
// Cy hasn't entered.
pub fn small_contest(award: Int = 100) -> Contest {
  (hana, ann, bo, cy) = (joined("hana"), joined("ann"), joined("bo"), joined("cy"))
  id = hosted_by(hana, award)
  _ = ann.send(entering(id, 0, "Iron"))
  _ = bo.send(entering(id, 1, "Rutile"))
  Contest { id, hana, ann, bo, cy }
}

// Returns what the server says when it refuses a call, or else "accepted".
pub fn answer<T: Owned>(member: TestClient, call: ExportCall<T>) -> Text {
  _ = member.send(call) catch refusal { return refusal.message }
  "accepted"
}

test "a change has to fit the parent, with all that it has inherited" with scenarios {
  play(() => {
    Contest { id, cy, .. } = small_contest()
    expect answer(cy, entering(id, 2, "iron")) == "iron is already in this recipe."
    expect cy.send(entering(id, 1, "Rutile")) == 3
  })
}

test "an entry's parent has to be in the same challenge" with scenarios {
  play(() => {
    Contest { id, hana, cy, .. } = small_contest()
    expect answer(cy, entering(id, 3, "Tin")) == "There's no such entry in this challenge."
    expect answer(cy, entering(hosted_by(hana), 1, "Tin"))
      == "There's no such entry in this challenge."
    expect cy.send(entering("nowhere", 0, "Tin")) fails e and e.kind is :not_found
  })
}

test "the host can't enter, and nobody can after the deadline" with scenarios {
  play(() => {
    Contest { id, hana, cy, .. } = small_contest()
    expect answer(hana, entering(id, 0, "Tin"))
      == "You're hosting this challenge, so you can't enter it."
    wait(168h)
    expect answer(cy, entering(id, 0, "Tin")) == "This challenge has closed."
  })
}

test "people who enter at the same time each get a number of their own" with scenarios {
  play(() => {
    Contest { id, ann, bo, cy, .. } = small_contest()
    members = [ann, bo, cy]
    simulate(only: [], () => {
      numbers = tasks.map_index(3, i => members[i].send(entering(id, 1, "Tin")))
      expect numbers.sorted() == [3, 4, 5]
    })
  })
}

test "an entry is saved once, even if it's sent again after a restart" with scenarios {
  play(() => {
    Contest { id, cy, .. } = small_contest()
    same_call = cy.with_header("idempotency-key", "tin")
    expect same_call.send(entering(id, 0, "Tin")) == 3
    kill()
    start([])
    expect same_call.send(entering(id, 0, "Tin")) == 3
    expect cy.send(entering(id, 3, "Talc")) == 4
  })
}
