// Plays generated contests on the server and on a plain model of NOTES.md. A server that refused
// everything would keep every rule, so this checks which calls are accepted, as well as the points.
import calls { Edit, Seen }
import random
import server/scenarios { TestClient, kill, start, wait }
import ../share/contest { Outcome, Terms }
import ./account { joined }
import ./challenges
import ./loading
import ./loads
import ./main { play }
import ./people { invited }
import ./reports
import ./recipes
import ./judging
import ./board
import ./tiles
import ./unloading { Mark, Unloading }
import ./helpers/requests {
  adding_tile, answer, deleting_load, entering, found, hosted_by, kept, moving_tile, reporting,
  starting, withdrawing,
}

// Hana hosts, and Sam is on the staff.
type Potter = hana | ann | bo | sam
type Move = enter | report(Outcome) | revise | delete | strike | restore | withdraw | retitle

data ModelEntry { author: Potter, parent: Size, is_withdrawn: Bool = false }
data ModelReport { number: Size, tester: Potter, outcome: Outcome, is_struck: Bool = false }

data Model {
  recipes: List<ModelEntry> = [ModelEntry { author: :hana, parent: 0 }],
  firings: List<ModelReport> = [],
  is_open: Bool = true,
  have_judged: List<Potter> = [],
}

fn Model.is_judge(self, potter: Potter) -> Bool {
  potter is :hana or (potter is :sam and @recipes.all(it => it.author != :sam))
}

fn Model.kept(self, award: Int) -> List<Int> {
  var kept = List.filled(@recipes.size, 0)
  for firing in @firings {
    if firing.is_struck or firing.outcome is :miss { continue }
    var at = firing.number, points = award
    while at > 0 {
      kept[at] += points - points / 2
      (at, points) = (@recipes[at].parent, points / 2)
    }

    kept[0] += points
  }

  kept
}

fn Model.withdrawn_ancestors(self, number: Size) -> List<Size> {
  var found = List<Size>(), at = number
  while at > 0 {
    at = @recipes[at].parent
    if @recipes[at].is_withdrawn { found.push(at) }
  }

  found
}

// Whatever comes from a withdrawn recipe carries its warning, and nothing else does.
fn expect_warnings(model: Model, client: TestClient, id: Str, choice: Size) {
  for card in client.send(Server.board.get(id)).cards {
    expect (card.withdrawal is not none) == model.recipes[card.number].is_withdrawn
    expect card.has_withdrawn_ancestor == not model.withdrawn_ancestors(card.number).is_empty()
  }

  number: Size = choice % model.recipes.size
  expect client.send(Server.recipes.get(id, number)).warnings.map(it => it.number)
    == model.withdrawn_ancestors(number)
}

// `choice` picks the recipe or the report that the move is about.
fn make_move(
  edit model: Model,
  client: TestClient,
  id: Str,
  potter: Potter,
  move: Move,
  choice: Size,
) {
  number: Size = choice % model.recipes.size
  recipe = copy model.recipes[number]
  takes_more = model.is_open and not recipe.is_withdrawn
  match move {
    :enter => {
      is_fair = takes_more and potter != :hana and not model.have_judged.has(potter)
      expect (answer(client, entering(id, number, "Stain {model.recipes.size}")) == "accepted")
        == is_fair
      if is_fair {
        model.recipes.push(ModelEntry { author: potter, parent: number })
      }
    }
    :report(outcome) => {
      is_first = not model.firings.any(it => it.number == number and it.tester == potter)
      is_fair = takes_more and number > 0 and recipe.author != potter and is_first
      expect (answer(client, reporting(id, number, "Stain {number}", outcome)) == "accepted")
        == is_fair
      if is_fair {
        model.firings.push(ModelReport { number, tester: potter, outcome })
      }
    }
    :withdraw => {
      is_fair = not recipe.is_withdrawn and (recipe.author == potter or model.is_judge(potter))
      name: Text = if number == 0 { "Leach" } else { "Stain {number}" }
      expect client.send(Server.recipes.get(id, number)).may_withdraw == is_fair
      expect (answer(client, withdrawing(id, number, name)) == "accepted") == is_fair
      if is_fair { model.recipes[number].is_withdrawn = true }
      if is_fair and recipe.author != potter { model.have_judged.push(potter) }
    }
    :retitle => {
      was = client.send(Server.board.get(id)).terms
      now = Terms { ..was, title: if choice % 2 == 0 { was.title } else { "Celadon {choice}" } }
      is_fair = model.is_open and model.is_judge(potter)
      expect (answer(client, Server.challenges.change_terms(id, Edit.of(was, now))) == "accepted")
        == is_fair
      if is_fair and now != was { model.have_judged.push(potter) }
    }
    :revise | :delete => change_report(edit model, client, id, potter, move, choice)
    :strike | :restore => judge_report(edit model, client, id, potter, move, choice)
  }
}

fn change_report(
  edit model: Model,
  client: TestClient,
  id: Str,
  potter: Potter,
  move: Move,
  choice: Size,
) {
  own = model.firings.filter(it => it.tester == potter)
  if own.is_empty() { return }
  firing = own[choice % own.size]
  at = model.firings.find(firing) else panic("it came from that list")
  is_fair = model.is_open and not firing.is_struck
  if move is :delete {
    call = Server.reports.delete(id, firing.number, Seen.of(found(firing.outcome)))
    expect (answer(client, call) == "accepted") == is_fair
    if is_fair { model.firings.remove(at) }
  } else {
    outcome: Outcome = if firing.outcome is :miss { :success } else { :miss }
    call = Server.reports.revise(id, firing.number, Edit.of(found(firing.outcome), found(outcome)))
    expect (answer(client, call) == "accepted") == is_fair
    if is_fair { model.firings[at].outcome = outcome }
  }
}

fn judge_report(
  edit model: Model,
  client: TestClient,
  id: Str,
  potter: Potter,
  move: Move,
  choice: Size,
) {
  if model.firings.is_empty() { return }
  at = choice % model.firings.size
  ModelReport { number, tester, .. } = model.firings[at]
  shown =
    client.send(Server.recipes.get(id, number)).firings.first_where(it => it.tester == tester.name)
  seen = Seen.of(shown else panic("every report is listed, even if it's struck"))
  call = if move is :strike {
    Server.judging.strike(id, seen, "Wrong cone.")
  } else {
    Server.judging.restore(id, seen)
  }

  is_fair = model.is_judge(potter) and tester != potter
  expect (answer(client, call) == "accepted") == is_fair
  if is_fair and (move is :strike or model.firings[at].is_struck) { model.have_judged.push(potter) }
  if is_fair { model.firings[at].is_struck = move is :strike }
}

const moves: List<Move> = [
  :enter, :enter, :enter, :report(:success), :report(:success), :report(:success),
  :report(:success), :report(:miss), :revise, :delete, :strike, :strike, :restore, :withdraw,
  :retitle,
]

test "the server accepts just the fair calls, and scores them as the model does" (seed: u32)
    with scenarios {
  set_time_limit(5m)
  play(() => {
    clients = [joined("hana"), joined("ann"), joined("bo"), invited("sam", :staff).0]
    id = hosted_by(clients[0], award: 27)
    var model = Model {}, dice = random.new(seed)

    // Otherwise a contest could end at once, with its only recipe withdrawn.
    make_move(edit model, clients[1], id, :ann, :enter, 0)
    for turn in 0..80 {
      if turn == 40 {
        kill()
        start([])
      }

      if turn == 65 {
        wait(168h)
        model.is_open = false
      }

      potter = Potter.all[dice.below(4)]
      client = clients[Int(potter)]
      make_move(edit model, client, id, potter, moves[dice.below(moves.size)], dice.below(1_000))
      expect kept(client, id) == model.kept(27)
      expect_warnings(model, client, id, turn)

      // Staff are warned for just as long as they have something to lose.
      expect clients[3].send(Server.recipes.get(id, 0)).judging_would_bar
        == (model.is_open and model.is_judge(:sam) and not model.have_judged.has(:sam))
    }
  })
}

// ## Kiln loads
// Every entry here is for cone 10, and they all have one deadline.

// `given` has the entry for each number up to the load's highest, or none if it has no such tile
// now. `ever_had` has every number that it has had, with its entry.
data ModelLoad {
  id: Text,
  owner: Potter,
  is_cone_10: Bool,
  given: List<Size?> = [],
  ever_had: List<(Int, Size)> = [],
  removed: List<Int> = [],
}

fn ModelLoad.put(edit self, number: Int, entry: Size) {
  while @given.size < number { @given.push(none) }
  @given[number - 1] = entry
  @ever_had.push((number, entry))
}

type LoadMove = add | remove | unload | replace

fn Model.may_report(self, potter: Potter, number: Size) -> Bool {
  @is_open
    and number > 0
    and not @recipes[number].is_withdrawn
    and @recipes[number].author != potter
    and not @firings.any(it => it.number == number and it.tester == potter)
}

fn Model.what_fits(self, loads: [ModelLoad], load: ModelLoad) -> List<Size> {
  List
    .filled_by(@recipes.size, number => Size(number))
    .filter(number => load.is_cone_10 and @may_report(load.owner, number))
    .filter(number => not loads.any(it => it.owner == load.owner and it.given.has(some(number))))
    .sorted_by(number => @firings.count(it => it.number == number and not it.is_struck))
}

// Unloading is played on the model as reports that are filed one by one, and then kept or dropped.
fn unload_some(edit model: Model, client: TestClient, load: ModelLoad, edit dice: random.Rng) {
  var trial = copy model, marks = List<Mark>(), refused = List<Int>()
  for i, entry in load.given {
    outcome: Outcome? = [some(Outcome.success), some(:miss), none, none, none][dice.below(5)]
    marks.push(Mark { number: i + 1, outcome, notes: "" })
    chosen = outcome else continue
    if entry is some(number) and trial.may_report(load.owner, number) {
      trial.firings.push(ModelReport { number, tester: load.owner, outcome: chosen })
    } else {
      refused.push(i + 1)
    }
  }

  reply = answer(client, Server.unloading.unload(load.id, Unloading { clay: "Porcelain", marks }))
  expect marks.map(it => it.number).filter(number => reply.contains("Tile {number}:")) == refused
  expect (reply == "accepted") == (refused.is_empty() and trial != model)
  if refused.is_empty() { model = trial }
}

// Tries to move each of a load's numbers, and the one after, to any load at all.
fn move_some(
  model: Model,
  client: TestClient,
  edit loads: List<ModelLoad>,
  at: Int,
  edit dice: random.Rng,
) {
  for number in 1..=loads[at].given.size + 1 {
    to = dice.below(loads.size)
    (source, target) = (copy loads[at], copy loads[to])
    is_accepted = answer(client, moving_tile(source.id, number, target.id)) == "accepted"
    some(some(entry)) = source.given.get(number - 1) else {
      expect not is_accepted
      continue
    }

    is_fair = model.may_report(source.owner, entry)
      and to != at
      and target.owner == source.owner
      and target.is_cone_10 == source.is_cone_10
      and not target.removed.has(number)
      and target.ever_had.all(it => it.0 != number or it.1 == entry)
    expect is_accepted == is_fair
    if is_fair {
      loads[at].given[number - 1] = none
      loads[to].put(number, entry)
    }
  }
}

const load_moves: List<LoadMove> = [
  :add, :add, :add, :add, :add, :remove, :unload, :unload, :replace,
]

test "loads take just what fits, keep their numbers, and move and unload as the model does" (
  seed: u32,
) with scenarios {
  set_time_limit(5m)
  play(() => {
    clients = [joined("hana"), joined("ann"), joined("bo"), invited("sam", :staff).0]
    id = hosted_by(clients[0], award: 27)
    var model = Model {}, dice = random.new(seed), loads = List<ModelLoad>()
    for (owner, cone) in [(Potter.hana, 10), (:hana, 10), (:hana, 10), (:ann, 10), (:ann, 6)] {
      load_id = clients[Int(owner)].send(starting("Friday", cone))
      loads.push(ModelLoad { id: load_id, owner, is_cone_10: cone == 10 })
    }

    for _ in 0..6 {
      make_move(edit model, clients[2], id, :bo, :enter, dice.below(1_000))
    }

    for turn in 0..100 {
      if turn == 50 {
        kill()
        start([])
      }

      if turn == 90 {
        wait(168h)
        model.is_open = false
      }

      if turn % 3 == 0 {
        potter = Potter.all[dice.below(4)]
        make_move(
          edit model,
          clients[Int(potter)],
          id,
          potter,
          moves[dice.below(moves.size)],
          dice.below(1_000),
        )
      }

      at = dice.below(loads.size)
      load = copy loads[at]
      client = clients[Int(load.owner)]
      fits = model.what_fits(loads, load)
      expect client.send(Server.loading.what_fits(load.id)).map(it => it.card.number) == fits
      match load_moves[dice.below(load_moves.size)] {
        :add => {
          number = Size(dice.below(model.recipes.size))
          expect (answer(client, adding_tile(load.id, id, number, "Stain {number}")) == "accepted")
            == fits.has(number)
          if fits.has(number) { loads[at].put(load.given.size + 1, number) }
        }
        :remove => {
          i = dice.below(load.given.size + 1)
          is_there = i < load.given.size and load.given[i] is not none
          expect (answer(client, Server.loading.remove(load.id, i + 1)) == "accepted") == is_there
          if is_there {
            loads[at].given[i] = none
            loads[at].removed.push(i + 1)
          }
        }
        :unload => unload_some(edit model, client, load, edit dice)
        :replace => {
          client.send(deleting_load(client, load.id))
          load_id = client.send(starting("Monday", if load.is_cone_10 { 10 } else { 6 }))
          loads[at] = ModelLoad { id: load_id, owner: load.owner, is_cone_10: load.is_cone_10 }
        }
      }

      if turn % 2 == 0 { move_some(model, client, edit loads, at, edit dice) }
      for it in loads {
        own = clients[Int(it.owner)].send(Server.loads.mine())
        expect own.first_where(summary => summary.id == it.id)?.numbers
          == List
            .filled_by(it.given.size, i => i + 1)
            .filter(number => it.given[number - 1] is not none)
      }

      var expected = List<(Int, Size, Bool)>()
      for i, entry in loads[at].given {
        if entry is some(number) {
          expected.push((i + 1, number, model.may_report(load.owner, number)))
        }
      }

      shown = client.send(Server.tiles.get(loads[at].id)).tiles
      expect shown.map(it => (it.number, it.card.number, it.reasons.is_empty())) == expected
      for tile in shown {
        expect tile.warnings.map(it => it.number) == model.withdrawn_ancestors(tile.card.number)
      }

      expect kept(client, id) == model.kept(27)
    }
  })
}
