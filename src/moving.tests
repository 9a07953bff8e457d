import tasks
import test_tabs { BrowserTab, css }
import server/scenarios { TestClient, becomes_true, kill, start, wait }
import ./loading
import ./main { play }
import ./tiles
import ./helpers/requests {
  accepting, adding_tile, answer, deleting, deleting_load, entering, findings_on, kept, moving_tile,
  reporting, rewording, starting, unloading_tiles, withdrawing,
}
import ./helpers/screens { choose, on_form, refusal, weighed }
import ./helpers/setups { Club, loaded_club }

// Adds Cy's empty load Monday, with batches of 100 g, and Bo's Talc (6), which fits both loads.
fn club_with_monday() -> (Club, Text) {
  loaded = loaded_club()
  _ = loaded.bo.send(entering(loaded.celadon, 0, "Talc"))
  monday = loaded.cy.send(starting("Monday", batch: 100))
  (loaded, monday)
}

fn numbers(owner: TestClient, load_id: Str) -> List<Int> {
  owner.send(Server.tiles.get(load_id)).summary.numbers
}

// Returns why a move is refused, having checked that it changes neither load.
fn refused_move(owner: TestClient, load_id: Str, number: Int, target_id: Str) -> Text {
  before = [load_id, target_id].map(it => owner.send(Server.tiles.get(it)))
  reason = answer(owner, moving_tile(load_id, number, target_id))
  expect [load_id, target_id].map(it => owner.send(Server.tiles.get(it))) == before
  reason
}

test "a moved tile keeps its number, and both loads count on from their highest" with scenarios {
  play(() => {
    (Club { celadon, friday, cy, .. }, monday) = club_with_monday()
    cy.send(moving_tile(friday, 3, monday))
    expect numbers(cy, friday) == [1, 2] and numbers(cy, monday) == [3]
    kill()
    start([])
    expect cy.send(adding_tile(monday, celadon, 6, "Talc")) == 4
    cy.send(moving_tile(friday, 1, monday))
    expect numbers(cy, friday) == [2] and numbers(cy, monday) == [1, 3, 4]
  })
}

test "moved tiles earn nothing until they're unloaded from their new load" with scenarios {
  play(() => {
    (Club { celadon, woodash, friday, cy, .. }, monday) = club_with_monday()
    for number in [3, 1] { cy.send(moving_tile(friday, number, monday)) }
    expect kept(cy, celadon) == [0, 0, 0, 0, 0, 0, 0] and kept(cy, woodash) == [0, 0]
    cy.send(unloading_tiles(monday, [1, 3]))
    expect kept(cy, celadon) == [50, 50, 0, 0, 0, 0, 0] and kept(cy, woodash) == [50, 50]
    expect cy.send(Server.tiles.get(friday)).tiles.map(tile => (tile.number, tile.card.may_test))
      == [(2, true)]
    expect cy.send(adding_tile(friday, celadon, 6, "Talc")) == 4
  })
}

test "a promise's wordings go with its tile, and moving accepts nothing" with scenarios {
  play(() => {
    (Club { celadon, friday, bo, cy, .. }, monday) = club_with_monday()
    _ = bo.send(rewording(celadon, 2, "Milky blue", "Any blue"))
    is_accepted = each(false, true)
    if is_accepted { cy.send(accepting(friday, 2, "Any blue")) }
    before = cy.send(Server.tiles.get(friday)).tiles[1]
    cy.send(moving_tile(friday, 2, monday))
    expect cy.send(Server.tiles.get(monday)).tiles == [before]
    if not is_accepted {
      expect answer(cy, unloading_tiles(monday, [2])).ends_with("you haven't accepted that.")
      cy.send(accepting(monday, 2, "Any blue"))
    }

    expect answer(cy, unloading_tiles(monday, [2])) == "accepted"
  })
}

test "a tile can't go to its own load, or to one with another firing" with scenarios {
  play(() => {
    (Club { friday, cy, .. }, monday) = club_with_monday()
    expect refused_move(cy, friday, 1, friday) == "Tile 1 is already on this load."
    expect refused_move(cy, friday, 1, cy.send(starting("Low", 6)))
      == "That load has another firing: Cone 6 reduction."
    expect refused_move(cy, friday, 1, cy.send(starting("Salty", 10, :soda)))
      == "That load has another firing: Cone 10 soda."
    expect refused_move(cy, friday, 4, monday) == "Tile 4 isn't on this load."
    cy.send(deleting_load(cy, monday))
    expect answer(cy, moving_tile(friday, 1, monday)).starts_with("There's no such load.")
    expect numbers(cy, friday) == [1, 2, 3]
  })
}

test "a removed tile can't be removed again, moved or have its promise accepted" with scenarios {
  play(() => {
    (Club { friday, cy, .. }, monday) = club_with_monday()
    removal = Server.loading.remove(friday, 2)
    cy.send(removal)
    for call in [removal, moving_tile(friday, 2, monday), accepting(friday, 2, "Milky blue")] {
      expect answer(cy, call) == "Tile 2 isn't on this load."
    }
  })
}

test "a tile only moves while it's waiting" with scenarios {
  play(() => {
    (Club { celadon, woodash, friday, hana, cy, .. }, monday) = club_with_monday()
    cy.send(reporting(celadon, 1, "Rutile"))
    hana.send(withdrawing(woodash, 1, "Ashen"))
    expect refused_move(cy, friday, 1, monday)
      == "Tile 1 isn't waiting, so it can't be moved. You've already reported on this entry."
    expect refused_move(cy, friday, 3, monday)
      == "Tile 3 isn't waiting, so it can't be moved. This entry has been withdrawn."
    cy.send(deleting(celadon, 1))
    expect answer(cy, moving_tile(friday, 1, monday)) == "accepted"
    wait(480h)
    expect refused_move(cy, friday, 2, monday)
      == "Tile 2 isn't waiting, so it can't be moved. This challenge has closed."
  })
}

test "a load with 39 tiles takes one more, and then is full" with scenarios {
  play(() => {
    (Club { celadon, friday, bo, cy, .. }, monday) = club_with_monday()
    cy.send(moving_tile(friday, 3, monday))
    for entry in 7..45 {
      _ = bo.send(entering(celadon, 0, "Hold", :schedule("Hold {entry}")))
      _ = cy.send(adding_tile(monday, celadon, entry, "Hold"))
    }

    cy.send(moving_tile(friday, 2, monday))
    expect numbers(cy, monday).size == 40
    expect refused_move(cy, friday, 1, monday) == "That load is full. A load holds 40 tiles."
  })
}

const one_is_used = "That load has had another tile 1, and a load never uses a number twice."

test "a tile can't take a number that a load has, or has had, for another entry" with scenarios {
  play(() => {
    (Club { celadon, friday, cy, .. }, monday) = club_with_monday()
    expect cy.send(adding_tile(monday, celadon, 6, "Talc")) == 1
    expect refused_move(cy, friday, 1, monday) == "That load already has a tile 1."
    if each(false, true) {
      cy.send(Server.loading.remove(monday, 1))
    } else {
      cy.send(moving_tile(monday, 1, cy.send(starting("Tuesday"))))
    }

    kill()
    start([])
    expect refused_move(cy, friday, 1, monday) == one_is_used
  })
}

test "a tile can be moved back, but a removed number never returns, even with its entry"
    with scenarios {
  play(() => {
    (Club { celadon, friday, cy, .. }, monday) = club_with_monday()
    for _ in 0..2 {
      cy.send(moving_tile(friday, 1, monday))
      cy.send(moving_tile(monday, 1, friday))
      expect numbers(cy, friday) == [1, 2, 3] and numbers(cy, monday).is_empty()
    }

    cy.send(moving_tile(friday, 1, monday))
    cy.send(Server.loading.remove(monday, 1))
    tuesday = cy.send(starting("Tuesday"))
    expect cy.send(adding_tile(tuesday, celadon, 1, "Rutile")) == 1
    expect refused_move(cy, tuesday, 1, monday) == one_is_used
  })
}

test "a load isn't deleted from a screen that lacks a tile that was moved to it" with scenarios {
  play(() => {
    (Club { friday, cy, .. }, monday) = club_with_monday()
    stale = deleting_load(cy, monday)
    cy.send(moving_tile(friday, 1, monday))
    expect cy.send(stale) fails e and e.code == "changed_elsewhere"
  })
}

test "of two tabs that move a tile at once, just one is accepted" with scenarios {
  play(() => {
    (Club { friday, cy, .. }, monday) = club_with_monday()
    targets = [monday, cy.send(starting("Tuesday"))]
    simulate(only: [], () => {
      answers = tasks.map(targets, target => answer(cy, moving_tile(friday, 2, target)))
      expect answers.sorted() == ["Tile 2 isn't on this load.", "accepted"]
      expect numbers(cy, friday) == [1, 3]
      for i, target in targets {
        expect numbers(cy, target) == if answers[i] == "accepted" { [2] } else { [] }
      }
    })
  })
}

test "a move that races an add, or the deletion of its target, loses no tile" with scenarios {
  play(() => {
    (Club { celadon, friday, cy, .. }, monday) = club_with_monday()
    deletion = deleting_load(cy, monday)
    simulate(only: [], () => {
      [is_moved, is_added, is_deleted] = tasks.map_index(3, i => match i {
        0 => answer(cy, moving_tile(friday, 1, monday)) == "accepted"
        1 => answer(cy, adding_tile(monday, celadon, 6, "Talc")) == "accepted"
        else => answer(cy, deletion) == "accepted"
      }) else panic("there were three calls")

      expect is_added != is_deleted and not (is_moved and is_deleted)
      expect numbers(cy, friday) == if is_moved { [2, 3] } else { [1, 2, 3] }
      if is_added {
        expect cy.send(Server.tiles.get(monday)).tiles.map(tile => (tile.number, tile.card.number))
          == if is_moved { [(1, 1), (2, 6)] } else { [(1, 6)] }
      }
    })
  })
}

test "a tile is on just one load, even if the server crashes or its disk fails" with scenarios {
  play(() => {
    (Club { friday, cy, .. }, monday) = club_with_monday()
    same_call = cy.with_header("idempotency-key", "first")
    _ = simulate(() => same_call.post_call(moving_tile(friday, 3, monday)))
    expect numbers(cy, friday) + numbers(cy, monday) == [1, 2, 3]
    same_call.send(moving_tile(friday, 3, monday))
    expect numbers(cy, friday) == [1, 2] and numbers(cy, monday) == [3]
  })
}

// ## Through the page

fn open_on_phone(owner: TestClient, load_id: Str) -> BrowserTab {
  tab = owner.open_tab("/bench/loads/{load_id}")
  tab.resize(390, 800)
  tab
}

fn move_on(tab: BrowserTab, number: Int, load_name: Str) {
  tab.click("Move tile {number}")
  tab.click(css("#move strong", text: load_name))
}

fn listed(tab: BrowserTab) -> List<Text> { tab.texts(css("#tiles .tile-number")) }

fn offered(tab: BrowserTab) -> List<Text> { tab.texts(css("#move .target")) }

test "a member moves a tile, and it's weighed at its new load's size" with scenarios, test_tabs {
  set_time_limit(120s)
  play(() => {
    (Club { woodash, friday, cy, .. }, monday) = club_with_monday()
    tab = open_on_phone(cy, friday)
    tab.click("Move tile 3")
    expect offered(tab) == ["Monday 0 tiles · batches of 100 g"]
    tab.click("Cancel")
    expect listed(tab) == ["Tile 1", "Tile 2", "Tile 3"]
    tab.set_network(each(:ok, :lost_reply(1)))
    move_on(tab, 3, "Monday")
    expect becomes_true(45s, () => tab.is_visible("Tile 3 is now on Monday."))
    expect listed(tab) == ["Tile 1", "Tile 2"] and tab.count(css("#move")) == 0

    tab.visit("/bench/loads/{monday}?show=sheet")
    expect weighed(tab) == ["Tile 3"]
      and tab.texts(css(".batch tbody tr")) == ["Ash 75 60.00", "silica 50 40.00"]
    expect tab.is_visible("100.00 g in all, for 1 tile of 100 g")
    tab.visit("/challenges/{woodash}/recipes/1")
    expect tab.texts(css("#offers")) == ["This is tile 3 on your load Monday."]
  })
}

test "a moved tile shows both wordings on its new load" with scenarios, test_tabs {
  set_time_limit(120s)
  play(() => {
    (Club { celadon, friday, bo, cy, .. }, monday) = club_with_monday()
    _ = bo.send(rewording(celadon, 2, "Milky blue", "Any blue"))
    move_on(open_on_phone(cy, friday), 2, "Monday")
    tab = open_on_phone(cy, monday)
    expect tab.texts(css(".wording")) == [
      "When you loaded it Milky blue, glossy: “Comes out Milky blue”",
      "Now Any blue, glossy: “Comes out Any blue”",
    ]
    expect tab.is_visible("Accept the new promise for tile 2")
  })
}

test "Move offers the loads with the same firing, or says that there are none"
    with scenarios, test_tabs {
  set_time_limit(120s)
  play(() => {
    (Club { celadon, friday, cy, .. }, monday) = club_with_monday()
    for call in [starting("Low", 6), starting("Salty", 10, :soda)] { _ = cy.send(call) }
    tab = open_on_phone(cy, friday)
    tab.click("Move tile 1")
    expect offered(tab) == ["Monday 0 tiles · batches of 100 g"]
    _ = cy.send(adding_tile(monday, celadon, 6, "Talc"))
    wait(3s)
    expect offered(tab) == ["Monday That load already has a tile 1."]
    expect tab.is_disabled(css("#move .target"))
    cy.send(deleting_load(cy, monday))
    wait(3s)
    expect offered(tab).is_empty()
    expect tab.has_text(css("#move"), "You have no other load with this cone and atmosphere.")
  })
}

test "only a waiting tile has Move, and an old screen is told why not" with scenarios, test_tabs {
  set_time_limit(120s)
  play(() => {
    (Club { celadon, woodash, friday, hana, cy, .. }, _) = club_with_monday()
    tab = open_on_phone(cy, friday)
    tab.click("Move tile 3")
    cy.send(reporting(celadon, 1, "Rutile"))
    hana.send(withdrawing(woodash, 1, "Ashen"))
    tab.click(css("#move strong", text: "Monday"))
    expect tab.is_visible(
      "Tile 3 isn't waiting, so it can't be moved. This entry has been withdrawn."
    )
    expect tab.texts(css(".tile-buttons")) == ["Remove", "Move Remove", "Remove"]
    expect numbers(cy, friday) == [1, 2, 3]
  })
}

test "tiles that arrive out of order are listed, weighed and unloaded in number order"
    with scenarios, test_tabs {
  set_time_limit(120s)
  play(() => {
    (Club { celadon, woodash, friday, cy, .. }, monday) = club_with_monday()
    tab = open_on_phone(cy, monday)
    tab.click("Unload")
    cy.send(moving_tile(friday, 3, monday))
    wait(3s)
    tab.type("Clay body", "Porcelain")
    choose(tab, 3)
    cy.send(moving_tile(friday, 1, monday))
    if each(false, true) { tab.reload() } else { wait(3s) }
    in_order: List<Text> = ["Tile 1", "Tile 3"]
    tab.click("Tiles")
    expect listed(tab) == in_order
    tab.click("Sheet")
    expect weighed(tab) == in_order
    tab.click("Unload")
    expect on_form(tab) == in_order and tab.count(css(".mark")) == 2
    choose(tab, 1)
    tab.click("File my reports")
    expect kept(cy, celadon) == [50, 50, 0, 0, 0, 0, 0] and kept(cy, woodash) == [50, 50]
  })
}

test "a form that reports on a moved tile is refused, and the rest is sent without retyping"
    with scenarios, test_tabs {
  set_time_limit(120s)
  play(() => {
    (Club { celadon, woodash, friday, cy, .. }, _) = club_with_monday()
    tab = open_on_phone(cy, friday)
    tab.click("Unload")
    tab.type("Clay body", "Porcelain")
    for number in [1, 3] { choose(tab, number) }
    tab.type("Notes on tile 1", "Streaky")
    move_on(open_on_phone(cy, friday), 3, "Monday")
    if each(false, true) { tab.reload() }
    tab.click("File my reports")
    expect refusal(tab) == "Nothing was filed. Tile 3: It isn't on this load."
    expect kept(cy, celadon) == [0, 0, 0, 0, 0, 0, 0] and kept(cy, woodash) == [0, 0]
    expect tab.is_visible("Tile 3 has been moved to another load.")
    tab.click("Leave out tile 3")
    tab.click("File my reports")
    expect kept(cy, celadon) == [50, 50, 0, 0, 0, 0, 0] and kept(cy, woodash) == [0, 0]
    expect findings_on(cy, celadon, 1).map(it => (it.clay, it.notes)) == [("Porcelain", "Streaky")]
  })
}

test "moving fits a phone, with buttons that are large enough for a thumb"
    with scenarios, test_tabs {
  set_time_limit(120s)
  play(() => {
    (Club { friday, cy, .. }, monday) = club_with_monday()
    for _ in 0..8 { _ = cy.send(starting("W".repeat(60))) }
    tab = open_on_phone(cy, friday)
    tab.resize(340, 700)
    tab.click("Move tile 1")
    expect offered(tab).size == 9
    expect ["html", "#move"].all(part => not tab.overflows_horizontally(css(part)))
    expect tab.bounding_boxes(css(".tile-buttons button"))
      .all(box => min(box.width, box.height) >= 44.0)
    tab.click(css("#move strong", text: "Monday"))
    expect numbers(cy, monday) == [1]
  })
}
