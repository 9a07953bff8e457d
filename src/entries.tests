import tasks
import test_tabs { css }
import server/scenarios { kill, start, wait }
import ../share/glaze { Formula }
import ./account { joined }
import ./board
import ./challenges
import ./main { play }
import ./recipes
import ./helpers/requests {
  answer, celadon_challenge, entering, hosted_by, kept, reporting, rewording, withdrawing,
}
import ./helpers/screens { begin_remix, table_rows }
import ./helpers/setups { Contest, small_contest }

test "a change has to fit the parent, with all that it has inherited" with scenarios {
  play(() => {
    Contest { id, cy, .. } = small_contest()
    expect answer(cy, entering(id, 2, "iron")) == "iron is already in this recipe."
    expect cy.send(entering(id, 0, "Rutile")) == 3
  })
}

const leaves_rutile_as_it_is =
  "That leaves the recipe as it is. Change one thing. That's the same glaze as #2, Rutile."

test "a change of capitals, or a space at the end, isn't a change" with scenarios {
  play(() => {
    Contest { id, cy, .. } = small_contest()
    for tweak in [Tweak.application("One dip "), Tweak.schedule("natural cooling")] {
      call = entering(id, 2, "Copy", tweak)
      expect answer(cy, call) == leaves_rutile_as_it_is
    }
  })
}

test "a second space, or a character that doesn't show, isn't a change" with scenarios {
  play(() => {
    Contest { id, cy, .. } = small_contest()
    for tweak in [Tweak.application("One  dip"), Tweak.schedule("Natural cooling\u{200b}")] {
      call = entering(id, 2, "Copy", tweak)
      expect answer(cy, call) == leaves_rutile_as_it_is
    }

    expect answer(cy, entering(id, 2, "Iron\u{200b}")).ends_with("is already in this recipe.")
  })
}

test "another amount of a recipe's only material isn't a change" with scenarios {
  play(() => {
    var slip = celadon_challenge()
    slip.formula.ingredients = [glaze.Ingredient { material: "Albany slip", amount: 100 }]
    id = joined("hana").send(Server.challenges.host(slip))
    tweak = Tweak.adjust(glaze.Ingredient { material: "Albany slip", amount: 50 })
    call = entering(id, 0, "Copy", tweak)
    expect answer(joined("cy"), call).starts_with("With only one material")
  })
}

test "an entry's parent has to be in the same challenge" with scenarios {
  play(() => {
    Contest { id, hana, cy, .. } = small_contest()
    expect answer(cy, entering(id, 3, "Tin")) == "There's no such entry in this challenge."
    expect answer(cy, entering(hosted_by(hana), 1, "Tin"))
      == "There's no such entry in this challenge."
    expect cy.send(entering("nowhere", 0, "Tin")) fails e and e.kind is :not_found
    expect answer(cy, entering("nowhere", 1, "Tin")).starts_with("There's no such challenge.")
  })
}

test "the host can't enter, and nobody can after the deadline" with scenarios {
  play(() => {
    Contest { id, hana, cy, .. } = small_contest()
    expect answer(hana, entering(id, 0, "Tin"))
      == "You're hosting this challenge, so you can't enter it."
    wait(168h)
    expect answer(cy, entering(id, 0, "Tin")) == "This challenge has closed."
  })
}

test "people who enter at the same time each get a number of their own" with scenarios {
  play(() => {
    Contest { id, ann, bo, cy, .. } = small_contest()
    members = [ann, bo, cy]
    simulate(only: [], () => {
      numbers = tasks.map_index(3, i => members[i].send(entering(id, 1, "Stain {i}")))
      expect numbers.sorted() == [3, 4, 5]
    })
  })
}

test "an entry is saved once, even if it's sent again after a restart" with scenarios {
  play(() => {
    Contest { id, cy, .. } = small_contest()
    same_call = cy.with_header("idempotency-key", "tin")
    expect same_call.send(entering(id, 0, "Tin")) == 3
    kill()
    start([])
    expect same_call.send(entering(id, 0, "Tin")) == 3
    expect cy.send(entering(id, 3, "Talc")) == 4
  })
}

test "a report is always on the promise that its tester read" with scenarios {
  play(() => {
    Contest { id, hana, ann, bo, cy } = small_contest()
    expect answer(hana, rewording(id, 1, "Iron", "Jade")) == "Only its author can reword an entry."
    expect answer(ann, rewording(id, 1, "Iron", "Jade")) == "accepted"
    expect cy.send(reporting(id, 1, "Iron")) fails e and e.code == "changed_elsewhere"
    cy.send(reporting(id, 1, "Jade"))
    expect answer(ann, rewording(id, 1, "Jade", "Jade")).ends_with("its promise has to stand.")
    wait(168h)
    expect answer(bo, rewording(id, 2, "Rutile", "Jade")) == "This challenge has closed."
  })
}

test "a withdrawn entry takes nothing new, but points still pass through it" with scenarios {
  play(() => {
    Contest { id, hana, ann, bo, cy } = small_contest()
    expect answer(bo, withdrawing(id, 1, "Iron")).starts_with("Only its author or a judge")
    hana.send(withdrawing(id, 1, "Iron"))
    answers = [
      answer(cy, entering(id, 1, "Tin")),
      answer(cy, reporting(id, 1, "Iron")),
      answer(ann, rewording(id, 1, "Iron", "Jade")),
      answer(ann, withdrawing(id, 1, "Iron")),
    ]
    expect answers.all(it => it == "This entry has been withdrawn.")

    cy.send(reporting(id, 2, "Rutile"))
    expect kept(cy, id) == [25, 25, 50]
  })
}

// ## Through the page

test "a member previews a swap, and enters it" with scenarios, test_tabs {
  set_time_limit(120s)
  play(() => {
    Contest { id, cy, .. } = small_contest()
    tab = begin_remix(cy, id, "Swap a material")
    tab.type("Which material", "Whiting (20)")
    tab.type("Replacement", "Iron")
    expect tab.has_text(css("#preview"), "Iron is already in this recipe.")
    tab.type("Replacement", "Eggshell")
    expect table_rows(tab) == [
      "Feldspar | 40",
      "Silica | 30",
      "Eggshell new | 20",
      "Kaolin | 10",
      "Iron | 2",
      "Whiting left out | 0",
    ]

    tab.click("Enter this remix")
    expect tab.is_visible("Entry #3 · Whiting → Eggshell · by cy")
    expect tab.texts(css(".breadcrumbs a")) == ["Spring Celadon", "Leach", "Iron"]
  })
}

test "a member who remixes their own recipe is told that it's theirs" with scenarios, test_tabs {
  set_time_limit(120s)
  play(() => {
    Contest { id, ann, .. } = small_contest()
    tab = ann.open_tab("/challenges/{id}/recipes/1/remix")
    expect tab.texts(css("hgroup p"))[0].starts_with("Your recipe will be your entry's parent")
    tab.visit("/challenges/{id}/recipes/2/remix")
    expect tab.texts(css("hgroup p"))[0].starts_with("bo's recipe will be your entry's parent")
  })
}

test "only the kind of change that was chosen last is entered" with scenarios, test_tabs {
  set_time_limit(120s)
  play(() => {
    Contest { id, cy, .. } = small_contest()
    tab = begin_remix(cy, id, "Add a material")
    for (kind, field, typed, shown) in [
      ("Change an amount", "New amount, in parts", "35", "Feldspar was 40"),
      ("Leave out a material", "Which material", "Iron (2)", "Iron left out"),
      ("Fire in another atmosphere", "Atmosphere", "soda", "Cone 10 soda Was: Cone 10 reduction"),
      ("Apply it differently", "New application", "Sprayed", "Sprayed Was: One dip"),
      ("Change the firing schedule", "New schedule", "Slow", "Slow Was: Natural cooling"),
      ("Fire to another cone", "Cone", "9", "Cone 9 reduction Was: Cone 10 reduction"),
    ] {
      tab.type("What changes?", kind)
      tab.type(field, typed)
      expect tab.texts(css("#preview td, #preview th, #preview dd")).has(shown)
    }

    tab.click("Enter this remix")
    recipe = cy.send(Server.recipes.get(id, 3))
    expect recipe.card.change == "Cone 10 → 9"
    expect recipe.parent_formula == Formula { ..recipe.formula, cone: 10 }
  })
}

test "a remix is entered once, even if the reply is lost" with scenarios, test_tabs {
  set_time_limit(120s)
  play(() => {
    Contest { id, cy, .. } = small_contest()
    tab = begin_remix(cy, id, "Add a material")
    tab.type("New material", "Ochre")
    tab.type("Amount, in parts", "1.5")
    tab.set_network(:lost_reply(1))
    tab.click("Enter this remix")
    wait(45s)
    expect tab.is_visible("Entry #3 · Add 1.5 Ochre · by cy")
    expect cy.send(Server.board.get(id)).cards.size == 4
  })
}

test "an author rewords an entry, and then withdraws it" with scenarios, test_tabs {
  set_time_limit(120s)
  play(() => {
    Contest { id, ann, bo, .. } = small_contest()
    rivals = bo.open_tab("/challenges/{id}/recipes/1")
    expect not rivals.is_visible("Reword") and not rivals.is_visible("Withdraw")

    tab = ann.open_tab("/challenges/{id}/recipes/1")
    tab.click("Reword")
    tab.type("Promised effect", "Jade green")
    tab.click("Save")
    expect tab.is_visible("“Jade green”")

    tab.click("Withdraw")
    tab.type("Reason, which everyone will see", "I mistyped it.")
    tab.click("Withdraw it")
    expect tab.is_visible("Withdrawn by ann: I mistyped it.") and tab.count(css("dialog")) == 0
    expect not tab.is_visible("Remix this")
  })
}
