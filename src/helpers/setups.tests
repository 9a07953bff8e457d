// The people, challenges and loads that a scene can start with.
import time
import server/scenarios { TestClient }
import ../../share/glaze { Ingredient }
import ../../share/tweak { adding }
import ../account { joined }
import ../challenges
import ./requests { adding_tile, celadon_challenge, entering, hosted_by, reporting, starting }

// ## One challenge

pub data Contest { id: Text, hana: TestClient, ann: TestClient, bo: TestClient, cy: TestClient }

// Hana hosts. Ann's Iron (1) is a remix of the starting recipe, and Bo's Rutile (2) is one of Iron.
// Cy hasn't entered.
pub fn small_contest(award: Int = 100) -> Contest {
  (hana, ann, bo, cy) = (joined("hana"), joined("ann"), joined("bo"), joined("cy"))
  id = hosted_by(hana, award)
  _ = ann.send(entering(id, 0, "Iron"))
  _ = bo.send(entering(id, 1, "Rutile"))
  Contest { id, hana, ann, bo, cy }
}

//   0 Leach ─┬─ 1 Iron (ann) ─── 2 Rutile (bo) ─── 3 Tin (cy)
//            └─ 4 Talc (ann)
// Tin has two successes, and each gives 50, 25, 13 and 12 up its line. Talc has a success and a
// miss, and Iron has a miss.
pub fn busy_contest() -> Contest {
  contest = small_contest()
  Contest { id, hana, ann, bo, cy } = contest
  _ = cy.send(entering(id, 2, "Tin"))
  _ = ann.send(entering(id, 0, "Talc"))
  ann.send(reporting(id, 3, "Tin"))
  bo.send(reporting(id, 3, "Tin"))
  hana.send(reporting(id, 4, "Talc"))
  bo.send(reporting(id, 4, "Talc", :miss))
  bo.send(reporting(id, 1, "Iron", :miss))
  contest
}

// ## Two challenges and a kiln load

// `friday` is Cy's load, for cone 10 in reduction.
pub data Club {
  celadon: Text,
  woodash: Text,
  friday: Text,
  hana: TestClient,
  ann: TestClient,
  bo: TestClient,
  cy: TestClient,
}

//   Celadon ─┬─ 1 Rutile (ann) ─── 2 Milky blue (bo)      Woodash ─── 1 Ashen (ann)
//            ├─ 3 Cooler (ann) ─── 5 Zinc (bo)
//            └─ 4 Iron (cy)
pub fn club() -> Club {
  (hana, ann, bo, cy) = (joined("hana"), joined("ann"), joined("bo"), joined("cy"))
  var first = celadon_challenge("Celadon"), second = celadon_challenge("Woodash")
  first.terms.closes_at = noon_in_march(20)
  second.terms.closes_at = noon_in_march(10)
  second.formula.ingredients = [
    Ingredient { material: "Ash", amount: 50 },
    Ingredient { material: "silica", amount: 50 },
  ]
  celadon = hana.send(Server.challenges.host(first))
  woodash = hana.send(Server.challenges.host(second))
  _ = ann.send(entering(celadon, 0, "Rutile", adding("Rutile", 4)))
  _ = bo.send(entering(celadon, 1, "Milky blue", adding("Tin", 2)))
  _ = ann.send(entering(celadon, 0, "Cooler", :cone(6)))
  _ = cy.send(entering(celadon, 0, "Iron", adding("Iron", 2)))
  _ = bo.send(entering(celadon, 3, "Zinc", adding("Zinc", 3)))
  _ = ann.send(entering(woodash, 0, "Ashen", :adjust(Ingredient { material: "Ash", amount: 75 })))
  Club { celadon, woodash, friday: cy.send(starting("Friday")), hana, ann, bo, cy }
}

// Friday's tiles 1, 2 and 3 are Rutile, Milky blue and Ashen.
pub fn loaded_club() -> Club {
  loaded = club()
  Club { celadon, woodash, friday, cy, .. } = loaded
  expect cy.send(adding_tile(friday, celadon, 1, "Rutile")) == 1
  expect cy.send(adding_tile(friday, celadon, 2, "Milky blue")) == 2
  expect cy.send(adding_tile(friday, woodash, 1, "Ashen")) == 3
  loaded
}

pub fn noon_in_march(day: Int) -> Moment {
  time.parse("2027-03-{day}T12:00:00Z") else panic("that's a day")
}
