// The page's text can be right while a figure is out of sight, so these measure what's drawn.
import test_tabs { BrowserTab, css }
import server/scenarios
import ../share/kiln
import ../share/tweak { adding }
import ./account { joined }
import ./board { is_inside }
import ./challenges { hosted_by }
import ./loading { adding_tile, enter }
import ./loads { NewLoad }
import ./main { play }

table Medium | width: Int {
  paper      | 720
  desktop    | 1280
  phone      | 390
}

fn show_on(tab: BrowserTab, medium: Medium) {
  tab.resize(medium.width, 800)
  tab.set_printing(medium is :paper)
}

// Checks that every cell of a card's table is drawn whole, inside that card.
fn expect_whole(tab: BrowserTab, card: Str) {
  frame = tab.bounding_box(css(card))
  expect tab.bounding_boxes(css("{card} tr > *")).all(cell => is_inside(cell, frame))
  expect not tab.overflows_horizontally(css("html, {card}, {card} :is(div, th, td)"))
}

fn grams_in(tab: BrowserTab, card: Str) -> List<Text> {
  tab.texts(css("{card} tbody tr > :last-child"))
}

const mixing = ".recipe > .card"

test "a long name leaves each tile's weights in its own card" with scenarios, test_tabs {
  set_time_limit(120s)
  play(() => {
    (id, ann, cy) = (hosted_by(joined("hana")), joined("ann"), joined("cy"))
    name = each("Gerstley_Borate_substitute_Laguna_lot_2026_80mesh", "W".repeat(60))
    enter(ann, id, 0, "Borate", adding(name, 25))
    enter(ann, id, 0, "Zinc", adding("Zinc", 3))
    details = kiln.Details { name: "Friday", batch: 100 }
    load_id = cy.send(Server.loads.start(NewLoad { details, cone: 10, atmosphere: :reduction }))
    _ = cy.send(adding_tile(load_id, id, 1, "Borate"))
    _ = cy.send(adding_tile(load_id, id, 2, "Zinc"))

    (first, second) = (".batch:nth-child(1)", ".batch:nth-child(2)")
    tab = cy.open_tab("/bench/loads/{load_id}?show=sheet")
    for medium in Medium.all {
      show_on(tab, medium)
      expect grams_in(tab, first) == ["32.00", "24.00", "16.00", "8.00", "20.00"]
      expect grams_in(tab, second) == ["38.83", "29.13", "19.42", "9.71", "2.91"]
      expect grams_in(tab, "#totals") == ["70.83", "53.13", "35.42", "20.00", "17.71", "2.91"]
      for card in [first, second, "#totals"] { expect_whole(tab, card) }
    }

    tab.visit("/challenges/{id}/recipes/1")
    tab.type("Dry batch, in grams", "100")
    for medium in Medium.all {
      show_on(tab, medium)
      expect grams_in(tab, mixing) == ["32.00", "24.00", "16.00", "8.00", "20.00"]
      expect_whole(tab, mixing)
    }
  })
}
