// What a load takes, and what becomes of its numbers, as plain functions on one Load.
//
// A number is written on the clay, so in one load it never means two entries. It's always in one of
// these states:
// - new, if it's above `last_number`. Any tile may take it.
// - skipped, if a tile was moved in with a higher one. Any moved tile may take it.
// - in use, by one of `tiles`.
// - kept, if its tile was moved out. Only that entry may come back to it.
// - gone for good, if its tile was removed.
// `vacancies` has just the skipped and the kept. `rules.tile_numbers_stand` checks all of this,
// with code of its own.
import calls
import ../share/glaze { Atmosphere, Cone, Promise, cone_text, firing_text }
import ../share/kiln { max_tiles }
import ./state { Load, Tile }

// ## Finding a tile

pub fn find_tile(load: Load, number: Int) -> Tile? {
  load.tiles.first_where(tile => tile.number == number)
}

pub fn tile_on(load: Load, number: Int) -> Tile { load.tiles[position_of(load, number)] }

fn position_of(load: Load, number: Int) -> Size {
  load.tiles.find_where(tile => tile.number == number)
    else fail calls.not_found("Tile {number} isn't on this load.")
}

// ## What a load takes

type Obstacle = other_cone | other_atmosphere | no_room

// What keeps a tile with this firing off the load, whether it's added or moved.
fn obstacle(load: Load, cone: Cone, atmosphere: Atmosphere) -> Obstacle? {
  if cone != load.cone { return :other_cone }
  if atmosphere != load.atmosphere { return :other_atmosphere }
  if load.tiles.size >= max_tiles { return :no_room }
  none
}

pub fn has_firing(load: Load, cone: Cone, atmosphere: Atmosphere) -> Bool {
  obstacle(load, cone, atmosphere) is none | some(:no_room)
}

pub fn adding_refusal(load: Load, cone: Cone, atmosphere: Atmosphere) -> Text? {
  match try obstacle(load, cone, atmosphere) {
    :other_cone =>
      "This entry is for cone {cone_text(cone)}, and the load is for cone {cone_text(load.cone)}."
    :other_atmosphere =>
      "This entry is for {atmosphere.name}, and the load is for {load.atmosphere.name}."
    :no_room => "A load holds {max_tiles} tiles. Remove one to make room."
  }
}

pub fn moving_refusal(target: Load, source: Load, tile: Tile) -> Text? {
  match obstacle(target, source.cone, source.atmosphere) {
    some(:other_cone | :other_atmosphere) =>
      "That load has another firing: {firing_text(target.cone, target.atmosphere)}."
    some(:no_room) => "That load is full. A load holds {max_tiles} tiles."
    none => number_refusal(target, tile)
  }
}

fn number_refusal(load: Load, tile: Tile) -> Text? {
  is_free = match load.vacancies.get(tile.number) {
    none => tile.number > load.last_number
    some(:skipped) => true
    some(:kept_for(entry)) => entry == (tile.challenge_id, Int(tile.entry))
  }

  if is_free { return none }
  if find_tile(load, tile.number) is not none {
    return "That load already has a tile {tile.number}."
  }

  "That load has had another tile {tile.number}, and a load never uses a number twice."
}

// ## Changing its tiles

// The tile gets the lowest new number, which is then the load's `last_number`.
pub fn with_added(load: Load, id: Str, entry: Size, promise: Promise) -> Load {
  number = load.last_number + 1
  tile = Tile { number, challenge_id: id, entry, added_as: promise, accepted: promise }

  // allow(slow-guard): a load has at most 40 tiles
  Load { ..load, tiles: load.tiles + [tile], last_number: number }
}

// This leaves no vacancy, so the number is gone for good.
pub fn with_removed(take load: Load, number: Int) -> Load {
  load.tiles.remove(position_of(load, number))
  load
}

pub fn with_moved_out(load: Load, tile: Tile) -> Load {
  var vacancies = load.vacancies
  vacancies[tile.number] = :kept_for((tile.challenge_id, Int(tile.entry)))
  Load { ..load, tiles: load.tiles.filter(it => it.number != tile.number), vacancies }
}

pub fn with_moved_in(load: Load, tile: Tile) -> Load {
  var vacancies = load.vacancies
  vacancies.swap_remove(tile.number)
  for number in load.last_number + 1..tile.number {
    invariant every it, vacancy in vacancies {
      load.vacancies.get(it) == vacancy or (load.last_number < it < number and vacancy is :skipped)
    }

    vacancies[number] = :skipped
  }

  var tiles = load.tiles
  tiles.insert(tiles.partition_point(it => it.number < tile.number), tile)
  Load { ..load, tiles, last_number: max(load.last_number, tile.number), vacancies }
}

pub fn with_accepted(take load: Load, number: Int, promise: Promise) -> Load {
  at = position_of(load, number)
  load.tiles[at].accepted = promise
  load
}
