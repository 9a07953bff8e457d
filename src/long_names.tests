// The page's text can be right while a figure is out of sight, so these measure what's drawn.
import random
import test_tabs { BrowserTab, css }
import server/scenarios
import ../share/glaze { Ingredient }
import ../share/tweak { Swap, adding }
import ./account { joined }
import ./challenges
import ./main { play }
import ./helpers/requests {
  adding_tile, celadon_challenge, entering, hosted_by, starting, withdrawing,
}
import ./helpers/screens { is_inside }

table Medium | width: Int {
  paper      | 720
  desktop    | 1280
  phone      | 390
}

fn show_on(tab: BrowserTab, medium: Medium) {
  tab.resize(medium.width, 800)
  tab.set_printing(medium is :paper)
}

// Checks that every cell of a card's table is drawn whole, inside that card.
fn expect_whole(tab: BrowserTab, card: Str) {
  frame = tab.bounding_box(css(card))
  expect tab.bounding_boxes(css("{card} tr > *")).all(cell => is_inside(cell, frame))
  expect not tab.overflows_horizontally(css("html, {card}, {card} :is(div, th, td)"))
}

fn grams_in(tab: BrowserTab, card: Str) -> List<Text> {
  tab.texts(css("{card} tbody tr > :last-child"))
}

const mixing = ".recipe > .card"

test "a long name leaves each tile's weights in its own card" with scenarios, test_tabs {
  set_time_limit(120s)
  play(() => {
    (id, ann, cy) = (hosted_by(joined("hana")), joined("ann"), joined("cy"))

    // A browser won't break the last four by itself. Three of them count as one letter.
    name = each(
      "Gerstley_Borate_substitute_Laguna_lot_2026_80mesh",
      "W".repeat(60),
      "😀\u{200d}".repeat(30),
      "\u{1100}".repeat(60),
      "क" + "\u{93e}".repeat(59),
      "\u{3000}".repeat(59) + "a",
    )
    _ = ann.send(entering(id, 0, "Borate", adding(name, 25)))
    _ = ann.send(entering(id, 0, "Zinc", adding("Zinc", 3)))
    load_id = cy.send(starting("Friday", batch: 100))
    _ = cy.send(adding_tile(load_id, id, 1, "Borate"))
    _ = cy.send(adding_tile(load_id, id, 2, "Zinc"))

    (first, second) = (".batch:nth-child(1)", ".batch:nth-child(2)")
    tab = cy.open_tab("/bench/loads/{load_id}?show=sheet")
    for medium in Medium.all {
      show_on(tab, medium)
      expect grams_in(tab, first) == ["32.00", "24.00", "16.00", "8.00", "20.00"]
      expect grams_in(tab, second) == ["38.83", "29.13", "19.42", "9.71", "2.91"]
      expect grams_in(tab, "#totals") == ["70.83", "53.13", "35.42", "20.00", "17.71", "2.91"]
      for card in [first, second, "#totals"] { expect_whole(tab, card) }
    }

    tab.visit("/challenges/{id}/recipes/1")
    tab.type("Dry batch, in grams", "100")
    for medium in Medium.all {
      show_on(tab, medium)
      expect grams_in(tab, mixing) == ["32.00", "24.00", "16.00", "8.00", "20.00"]
      expect_whole(tab, mixing)
    }
  })
}

// Some are wide, some give no place to break a line, and some run from right to left.
const pieces: [Str] = [
  "W",
  "m",
  "8",
  "_",
  "/",
  ".",
  "釉",
  "ש",
  "ص",
  "😀",
  "\u{a0}",
  "\u{2060}",
  " ",
]

// A name of the greatest length, which is one piece over and over, or a mixture.
fn long_name(edit dice: random.Rng, first: Str, among: [Str]) -> Text {
  chosen = List.filled_by(1 + dice.below(3), _ => among[dice.below(among.size)])
  first + List.filled_by(59, _ => chosen[dice.below(chosen.size)]).join("")
}

test "whatever things are called, every table is whole, with the largest figures too"
    with scenarios, test_tabs {
  set_time_limit(5m)
  play(() => {
    // A run takes ten seconds, so there are only a few. The first has nothing but Ws.
    seed = each(0..6)
    among = if seed == 0 { pieces[..1] } else { pieces }
    var dice = random.new(seed), challenge = celadon_challenge(long_name(edit dice, "T", among))
    challenge.promise.name = long_name(edit dice, "S", among)
    challenge.formula.application = long_name(edit dice, "A", among).repeat(4)
    materials = ["A", "B", "C"].map(first => long_name(edit dice, first, among))
    challenge.formula.ingredients =
      materials.map(material => Ingredient { material, amount: 9_999.99 })
    (hana, ann, cy) = (joined("hana"), joined("ann"), joined("cy"))
    id = hana.send(Server.challenges.host(challenge))
    names = ["X", "Y", "Z"].map(first => long_name(edit dice, first, among))
    _ = ann.send(entering(id, 0, names[0], :schedule(long_name(edit dice, "F", among).repeat(4))))
    _ = ann.send(entering(id, 1, names[1], :adjust(Ingredient {
      material: materials[0],
      amount: 8_888.88,
    })))

    _ = ann.send(entering(id, 1, names[2], :swap(Swap {
      material: materials[1],
      replacement: names[2],
    })))

    ann.send(withdrawing(id, 1, names[0]))
    load_id = cy.send(starting(long_name(edit dice, "L", among), batch: 100_000))
    _ = cy.send(adding_tile(load_id, id, 2, names[1]))

    // Entry 1 is withdrawn, 2 is on the load, and 3 is offered to it.
    tab = cy.open_tab("/")
    for number in 1..=3 {
      tab.visit("/challenges/{id}/recipes/{number}")
      tab.type("Dry batch, in grams", "100000")
      expect_always_whole(tab, mixing)
    }

    tab.click("Remix this")
    expect_always_whole(tab, "#preview")
    _ = cy.send(adding_tile(load_id, id, 3, names[2]))
    tab.visit("/bench/loads/{load_id}?show=sheet")
    for card in [".batch:nth-child(1)", ".batch:nth-child(2)", "#totals"] {
      expect_always_whole(tab, card)
    }
  })
}

fn expect_always_whole(tab: BrowserTab, card: Str) {
  for medium in Medium.all {
    show_on(tab, medium)
    expect_whole(tab, card)
  }
}
