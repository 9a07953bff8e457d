// Entering a variation, rewording it, and withdrawing it or the starting recipe.
import calls { Edit, Seen }
import server/backend { Tx, User }
import ../share/glaze { Formula, Promise, Sentence }
import ../share/tweak { Keyed, Tweak }
import ./access
import ./formulas
import ./limits
import ./state { Entry, Ruling, State }

pub data NewEntry { tweak: Tweak, promise: Promise }

// Returns the entry's number. A recipe's formula never changes, so the parent is just as it was on
// the member's screen, however old that is.
export mutation enter(
  user: User,
  edit db: State,
  edit tx: Tx,
  id: Text,
  parent: Size,
  entry: NewEntry,
) -> Size {
  // What's saved is what was asked for.
  claim if succeeds {
    db.entries.row((id, result)) is some(saved)
      and saved.parent == parent
      and saved.tweak == entry.tweak
      and identical(saved.promise, entry.promise)
  }

  // It isn't a copy of its parent, or of any other recipe.
  claim if succeeds { parent < result and formulas.is_original(db, id, result) }

  access.permit(access.remix_refusal(db, user, id, parent, tx.now))
  limits.check_entering(db, user, tx.now)
  was = formula_of(db, user, id, parent)
  child = entry.tweak.entered_on(was) catch tweak.Misfit(misfit) {
    if misfit is :no_change | :only_material
        and copy_notice(db, user, id, was.formula) is some(notice) {
      fail calls.invalid("{misfit.reason()} {notice}")
    }

    fail calls.invalid(misfit.reason())
  }

  if copy_notice(db, user, id, child.formula) is some(notice) { fail calls.invalid(notice) }
  number = db.entries.count_under(id) + 1
  if parent >= number { panic("entries are numbered with no gaps") }
  spec before = db
  db.entries.insert((id, number), Entry {
    author_id: user.id,
    parent,
    tweak: entry.tweak,
    promise: entry.promise,
    entered_at: tx.now,
  })

  prove every earlier: Size {
    if earlier < number {
      identical(formulas.formula_at(db, id, earlier), formulas.formula_at(before, id, earlier))
    }
  } by {
    formulas.earlier_formulas_stand(before, db, id, number, earlier)
  }

  number
}

// Names the first recipe in the challenge that's the same glaze, if there is one.
fn copy_notice(db: State, user: User, id: Str, formula: Formula) -> Text? {
  claim if succeeds and result is none {
    formulas.is_new_before(db, id, formula, db.entries.count_under(id) + 1)
  }

  original = match try formulas.earliest_match(db, id, formula) {
    0 => "the starting recipe, {access.challenge(db, user, id).promise.name}"
    number => "#{number}, {access.entry(db, user, id, number).promise.name}"
  }

  "That's the same glaze as {original}."
}

export mutation reword(
  user: User,
  edit db: State,
  edit tx: Tx,
  id: Text,
  number: Size,
  promise: Edit<Promise>,
) -> Promise {
  access.permit(access.reword_refusal(db, user, id, number, tx.now))
  var entry = access.entry(db, user, id, number)
  entry.promise = promise.over(entry.promise)
  db.entries.put((id, number), entry)
  entry.promise
}

export mutation withdraw(
  user: User,
  edit db: State,
  id: Text,
  number: Size,
  promise: Seen<Promise>,
  reason: Sentence,
) {
  access.permit(access.withdraw_refusal(db, user, id, number))
  posted = access.recipe(db, user, id, number)
  promise.check_unchanged(posted.promise)
  if not posted.is_own_entry { db.bars.put((id, user.id), ()) }
  ruling = Ruling { by_id: user.id, reason }
  if number == 0 {
    _ = db.challenges.update(id, it => { it.withdrawal = ruling })
  } else {
    _ = db.entries.update((id, number), it => { it.withdrawal = ruling })
  }
}

// Fails if there's no such recipe.
pub fn formula_of(db: State, user: User, id: Str, number: Size) -> Keyed {
  if number > 0 { _ = access.entry(db, user, id, number) }
  _ = access.challenge(db, user, id)
  formulas.work_out(db, id, number) else panic("every saved recipe has a formula")
}
