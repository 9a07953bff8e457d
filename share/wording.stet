// An outcome is only filed for the wording of a promise that its tester meant. An author can reword
// it until the first report, and a half-written form can outlast that. So both forms, and both of
// the mutations that they call, go by `doubt`.
//
// That compares the `current` wording with two others:
// - `last_read` is the one that the tester is known to have read. For `reports.file`, that's the
//   one which was on their screen. For a tile, it's the one that they accepted. A recipe's form has
//   none, since its draft may be from any time.
// - `chosen_for` is the one that was shown when they chose the outcome. If it's none, the outcome
//   is for the one that they last read.
import ./glaze { Promise }

// Either the tester has yet to read the current wording, or else they chose for another one.
// `earlier` is the wording that they had instead. It's none if nothing says, as in a draft from
// before a recipe's form kept that.
pub data Doubt { is_unread: Bool, earlier: Promise? }

// Returns none if the outcome can be filed.
pub fn doubt(current: Promise, last_read: Promise?, chosen_for: Promise?) -> Doubt? {
  // It's filed just if some wording is on record, and each one that is on record is the current.
  claim (result is none)
    == ((last_read is not none or chosen_for is not none)
      and (last_read is none or last_read == current)
      and (chosen_for is none or chosen_for == current))

  if last_read is some(read) and read != current { return Doubt { is_unread: true, earlier: read } }
  meant = if chosen_for is none { last_read } else { chosen_for }
  if meant == current { return none }
  Doubt { is_unread: false, earlier: meant }
}

// What the unloading form keeps as `chosen_for`. An outcome for the accepted wording names none, so
// that accepting the next one confirms it too. Any other is named, since the author could change it
// back, and then there would be nothing to accept.
pub fn to_keep(shown: Promise, accepted: Promise) -> Promise? {
  if shown == accepted { none } else { some(shown) }
}
