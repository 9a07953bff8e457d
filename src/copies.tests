import calls { Seen }
import random
import tasks
import test_tabs { css }
import server/backend
import server/saved_state
import server/scenarios { TestClient }
import ../share/glaze { Ingredient, promise_of }
import ../share/tweak { Tweak, adding }
import ./board
import ./entries
import ./reports
import ./rules { contest_of }
import ./account { joined }
import ./challenges { NewChallenge }
import ./entries { NewEntry }
import ./main { play, play_with }
import ./state
import ./helpers/requests {
  answer, celadon_challenge, entering, hosted_by, new_report, withdrawing,
}
import ./helpers/screens { begin_remix }
import ./helpers/setups { Contest, small_contest }

// Returns what the server says to an entry, which is called `name`.
fn trying(member: TestClient, id: Str, parent: Size, tweak: Tweak, name: Str = "Mine") -> Text {
  answer(member, entering(id, parent, name, tweak))
}

fn setting(material: Str, amount: glaze.Amount) -> Tweak {
  :adjust(Ingredient { material, amount })
}

const copy_of_start = "That's the same glaze as the starting recipe, Leach."

test "a sibling can't be copied, even once it's withdrawn" with scenarios {
  play(() => {
    (hana, ann, bo) = (joined("hana"), joined("ann"), joined("bo"))
    id = hosted_by(hana)
    expect trying(ann, id, 0, adding("Rutile", 4), "Honey") == "accepted"
    expect trying(bo, id, 0, adding("rutile", 4)) == "That's the same glaze as #1, Honey."
    ann.send(withdrawing(id, 1, "Honey"))
    expect trying(bo, id, 0, adding("rutile", 4)) == "That's the same glaze as #1, Honey."
    expect trying(bo, id, 0, adding("Rutile", 4.01)) == "accepted"
    expect trying(bo, hosted_by(hana), 0, adding("Rutile", 4)) == "accepted"
  })
}

test "the same changes in another order are a copy, and so is undoing one" with scenarios {
  play(() => {
    (id, ann, bo) = (hosted_by(joined("hana")), joined("ann"), joined("bo"))
    expect trying(ann, id, 0, adding("Rutile", 4)) == "accepted"
    expect trying(ann, id, 1, adding("Tin", 2), "Cream") == "accepted"
    expect trying(bo, id, 0, adding("Tin", 2)) == "accepted"
    expect trying(bo, id, 3, adding("Rutile", 4)) == "That's the same glaze as #2, Cream."
    expect trying(bo, id, 1, :remove("Rutile")) == copy_of_start
  })
}

test "of two members who send the same glaze at once, just one is accepted" with scenarios {
  play(() => {
    (id, members) = (hosted_by(joined("hana")), [joined("bo"), joined("cy")])
    simulate(only: [], () => {
      answers = tasks.map_index(2, i => trying(members[i], id, 0, adding("Zinc", 3)))
      expect answers.sorted() == ["That's the same glaze as #1, Mine.", "accepted"]
    })
  })
}

test "other amounts in the same proportions are a copy" with scenarios {
  play(() => {
    var ash = celadon_challenge()
    ash.formula.ingredients = [
      Ingredient { material: "Ash", amount: 50 },
      Ingredient { material: "Clay", amount: 50 },
    ]
    (id, ann, bo) = (joined("hana").send(Server.challenges.host(ash)), joined("ann"), joined("bo"))
    expect trying(ann, id, 0, setting("Ash", 100), "Ashy") == "accepted"
    expect trying(bo, id, 0, setting("Clay", 25)) == "That's the same glaze as #1, Ashy."
    expect trying(bo, id, 1, setting("Clay", 100)) == copy_of_start
  })
}

test "a copy is refused on the page, and the form keeps what was typed" with scenarios, test_tabs {
  set_time_limit(120s)
  play(() => {
    Contest { id, cy, .. } = small_contest()
    tab = begin_remix(cy, id, "Add a material")
    tab.type("New material", "rutile")
    tab.type("Amount, in parts", "2")
    tab.click("Enter this remix")
    expect tab.texts(css(".form-error")) == ["That's the same glaze as #2, Rutile."]
    tab.type("Amount, in parts", "3")
    tab.click("Enter this remix")
    expect tab.is_visible("Entry #3 · Add 3 rutile · by cy")
  })
}

// ## Spaces

fn frit_challenge() -> NewChallenge {
  var frit = celadon_challenge()
  frit.formula.ingredients = [
    Ingredient { material: "Frit 3134", amount: 40 },
    Ingredient { material: "Kaolin", amount: 30 },
    Ingredient { material: "Silica", amount: 30 },
  ]
  frit.formula.schedule = "Hold 10 min"
  frit
}

const respelling: Tweak = :swap(tweak.Swap { material: "Frit 3134", replacement: "Frit3134" })

test "a missing or extra space only makes a new glaze if it's between digits" with scenarios {
  play(() => {
    (hana, ann, bo) = (joined("hana"), joined("ann"), joined("bo"))
    id = hana.send(Server.challenges.host(frit_challenge()))
    expect trying(ann, id, 0, adding("Rutile", 4), "Honey") == "accepted"
    for change in [respelling, adding("Frit3134")] {
      expect trying(bo, id, 1, change) == "Frit3134 is already in this recipe."
    }

    for change in [Tweak.schedule("Hold 10min"), Tweak.application("Onedip")] {
      expect trying(bo, id, 1, change).ends_with("That's the same glaze as #1, Honey.")
    }

    expect trying(bo, id, 0, adding("Rut ile", 4)) == "That's the same glaze as #1, Honey."
    expect trying(bo, id, 0, :schedule("Soak 1 1/2 hours"), "Short") == "accepted"
    expect trying(bo, id, 0, :schedule("Soak 11/2 hours")) == "accepted"
    expect trying(bo, id, 0, :schedule("Soak 1 1/2hours")) == "That's the same glaze as #2, Short."

    var doubled = celadon_challenge()
    doubled.formula.ingredients =
      ["Ball clay", "Ballclay"].map(material => Ingredient { material, amount: 5 })
    expect answer(hana, Server.challenges.host(doubled)).starts_with("Ballclay is listed twice.")
  })
}

// ## Rows that an earlier release saved

fn trying_on(edit db: state.State, parent: Size, tweak: Tweak) -> Text {
  var tx = saved_state.fake_tx("bo", Moment.epoch())
  entry = NewEntry { tweak, promise: promise_of("Mine") }
  _ = entries.enter(
    backend.fake_user("bo"),
    edit db,
    edit tx,
    "c",
    parent,
    entry,
  ) catch calls.CallError(refusal) {
    return refusal.message
  }

  "accepted"
}

test "a saved copy is still fired, scored and remixed, and its original is the one that's named" {
  var db = contest_of([(0, adding("Tin")), (0, adding("tin"))])
  var tx = saved_state.fake_tx("cy", Moment.epoch())
  cy = backend.fake_user("cy")
  reports.file(cy, edit db, edit tx, "c", 2, Seen.of(promise_of("Jade")), new_report(:success))
  expect trying_on(edit db, 2, adding("Zinc")) == "accepted"
  expect trying_on(edit db, 0, adding("TIN")) == "That's the same glaze as #1, Jade."
  expect trying_on(edit db, 2, :cone(10)).ends_with("That's the same glaze as #1, Jade.")
  expect board.load(db, cy, "c", tx.now).cards.map(it => it.points.kept) == [50, 0, 50, 0]
}

test "a saved recipe that has a material on two lines counts as having their total" {
  var db = contest_of([(0, adding("Sil\u{ad}ica", 5))])
  expect trying_on(edit db, 0, setting("Silica", 35)) == "That's the same glaze as #1, Jade."
  expect trying_on(edit db, 1, :remove("Silica")) == "accepted"
}

test "saved copies that only lack a space pass a start's checks, keep their points and are remixed" {
  var db = contest_of([
    (0, adding("Rutile", 4)),
    (1, respelling),
    (1, :schedule("Hold 10min")),
    (1, adding("Frit3134", 5)),
  ])
  _ = db.challenges.update("c", it => { it.formula = frit_challenge().formula })
  expect rules.changes_fit(state.State {}, db)

  var tx = saved_state.fake_tx("cy", Moment.epoch())
  cy = backend.fake_user("cy")
  reports.file(cy, edit db, edit tx, "c", 2, Seen.of(promise_of("Jade")), new_report(:success))
  expect board.load(db, cy, "c", tx.now).cards.map(it => it.points.kept) == [25, 25, 50, 0, 0]
  expect trying_on(edit db, 4, adding("Tin", 2)) == "accepted"
  expect trying_on(edit db, 4, setting("Frit3134", 6)) == "accepted"
  expect trying_on(edit db, 0, adding("Rutile", 4)) == "That's the same glaze as #1, Jade."
}

// ## Against a model
// With so few materials, amounts and methods, the same glaze keeps coming up by different routes.

const spellings: [[Str]] = [
  ["Wood ash", "WOOD  ash", "Woodash"],
  ["Clay", "cl\u{ad}ay", "Cl ay"],
  ["Tin", " tin", "T i n"],
]

const methods: [[Str]] = [
  ["One dip", "one  DIP", "Onedip"],
  ["Natural cooling", "Natural cooling\u{200b}", "Natura lcooling"],
]

// A material that's left out has no parts. `names` has each as this recipe spells it.
data ModelRecipe { parts: [Int; 3], names: [Text; 3], method: [Int; 4] = [0; 4] }

fn ModelRecipe.in_lowest_terms(self) -> List<Int> {
  divisor = @parts[0].gcd(@parts[1]).gcd(@parts[2])
  @parts.map(it => it / divisor) + @method
}

// Makes some change that fits the recipe, and returns it.
fn ModelRecipe.vary(edit self, edit dice: random.Rng) -> Tweak {
  (at, other, amount, style) =
    (dice.below(3), dice.below(3), [1, 2, 4][dice.below(3)], dice.below(3))
  (name, was) = (copy @names[at], @parts[at])
  if dice.below(4) == 0 {
    part = dice.below(4)
    @method[part] = 1 - @method[part]
    is_usual = @method[part] == 0
    return match part {
      0 => :cone(if is_usual { 10 } else { 6 })
      1 => :atmosphere(if is_usual { :reduction } else { :soda })
      2 => :application(methods[Int(not is_usual)][style])
      else => :schedule(methods[Int(is_usual)][style])
    }
  }

  if was == 0 {
    (@parts[at], @names[at]) = (amount, spellings[at][style])
    return adding(@names[at], glaze.Weight.units(amount))
  }

  if @parts[other] == 0 {
    (@parts[at], @parts[other], @names[other]) = (0, was, spellings[other][style])
    return :swap(tweak.Swap { material: name, replacement: @names[other] })
  }

  if at != other and amount == was {
    @parts[at] = 0
    return :remove(name)
  }

  @parts[at] = amount
  setting(name, glaze.Weight.units(amount))
}

test "just the new glazes are accepted, and each copy is told its earliest match" (seed: u32)
    with scenarios {
  set_time_limit(5m)
  play_with(["DAILY_ENTRIES=100"], () => {
    var ash = celadon_challenge(), dice = random.new(seed)
    ash.formula.ingredients = [
      Ingredient { material: "Wood ash", amount: 0.02 },
      Ingredient { material: "Clay", amount: 0.02 },
    ]
    (id, members) =
      (joined("hana").send(Server.challenges.host(ash)), [joined("ann"), joined("bo")])
    var recipes: List<ModelRecipe> = [
      ModelRecipe { parts: [2, 2, 0], names: ["Wood ash", "Clay", ""] },
    ]
    for _ in 0..100 {
      parent = dice.below(recipes.size)
      var child = copy recipes[parent]
      said = trying(members[dice.below(2)], id, parent, child.vary(edit dice), "Try {recipes.size}")
      match recipes.find_where(it => it.in_lowest_terms() == child.in_lowest_terms()) {
        none => {
          expect said == "accepted"
          recipes.push(child)
        }
        some(0) => expect said.ends_with(copy_of_start)
        some(number) => expect said.ends_with("That's the same glaze as #{number}, Try {number}.")
      }
    }
  })
}
