// The rules that `State.rules` names. Each compares the saved rows before and after a change.
// They share no code with access.stet, so that one slip can't get past both.
import server/saved_state { Tx }
import ./roles { Role }
import ./state { State }

pub fn own_name(before: State, after: State, tx: Tx) -> Bool {
  tx.role >= Role.staff.rank()
    or after.names.all_changes(before.names, (id, _, _) => id == tx.user_id)
}

// ## Challenges

pub fn own_challenges(before: State, after: State, tx: Tx) -> Bool {
  after.challenges.all_new_values(before.challenges, it => it.host_id, id => id == tx.user_id)
}

pub fn starts_are_fixed(before: State, after: State) -> Bool {
  after.challenges.all_changes(before.challenges, (_, old_row, new_row) => {
    was = old_row else return true
    now = new_row else return true
    now.host_id == was.host_id
      and now.award == was.award
      and now.promise == was.promise
      and now.formula == was.formula
  })
}
