import tasks
import server/scenarios { TestClient }
import ../share/glaze { Ingredient, promise_of }
import ../share/tweak { Tweak, adding }
import ./account { joined }
import ./challenges { celadon_challenge, hosted_by }
import ./entries { NewEntry, answer, withdrawing }
import ./main { play }

// Returns what the server says to an entry, which is called `name`.
fn trying(member: TestClient, id: Str, parent: Size, tweak: Tweak, name: Str = "Mine") -> Text {
  answer(member, Server.entries.enter(id, parent, NewEntry { tweak, promise: promise_of(name) }))
}

fn setting(material: Str, amount: glaze.Amount) -> Tweak {
  :adjust(Ingredient { material, amount })
}

const copy_of_start = "That's the same glaze as the starting recipe, Leach."

test "a sibling can't be copied, even once it's withdrawn" with scenarios {
  play(() => {
    (hana, ann, bo) = (joined("hana"), joined("ann"), joined("bo"))
    id = hosted_by(hana)
    expect trying(ann, id, 0, adding("Rutile", 4), "Honey") == "accepted"
    expect trying(bo, id, 0, adding("rutile", 4)) == "That's the same glaze as #1, Honey."
    ann.send(withdrawing(id, 1, "Honey"))
    expect trying(bo, id, 0, adding("rutile", 4)) == "That's the same glaze as #1, Honey."
    expect trying(bo, id, 0, adding("Rutile", 4.01)) == "accepted"
    expect trying(bo, hosted_by(hana), 0, adding("Rutile", 4)) == "accepted"
  })
}

test "the same changes in another order are a copy, and so is undoing one" with scenarios {
  play(() => {
    (id, ann, bo) = (hosted_by(joined("hana")), joined("ann"), joined("bo"))
    expect trying(ann, id, 0, adding("Rutile", 4)) == "accepted"
    expect trying(ann, id, 1, adding("Tin", 2), "Cream") == "accepted"
    expect trying(bo, id, 0, adding("Tin", 2)) == "accepted"
    expect trying(bo, id, 3, adding("Rutile", 4)) == "That's the same glaze as #2, Cream."
    expect trying(bo, id, 1, :remove("Rutile")) == copy_of_start
  })
}

test "of two members who send the same glaze at once, just one is accepted" with scenarios {
  play(() => {
    (id, members) = (hosted_by(joined("hana")), [joined("bo"), joined("cy")])
    simulate(only: [], () => {
      answers = tasks.map_index(2, i => trying(members[i], id, 0, adding("Zinc", 3)))
      expect answers.sorted() == ["That's the same glaze as #1, Mine.", "accepted"]
    })
  })
}

test "other amounts in the same proportions are a copy" with scenarios {
  play(() => {
    var ash = celadon_challenge()
    ash.formula.ingredients = [
      Ingredient { material: "Ash", amount: 50 },
      Ingredient { material: "Clay", amount: 50 },
    ]
    (id, ann, bo) = (joined("hana").send(Server.challenges.host(ash)), joined("ann"), joined("bo"))
    expect trying(ann, id, 0, setting("Ash", 100), "Ashy") == "accepted"
    expect trying(bo, id, 0, setting("Clay", 25)) == "That's the same glaze as #1, Ashy."
    expect trying(bo, id, 1, setting("Clay", 100)) == copy_of_start
  })
}
