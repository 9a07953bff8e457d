// Striking a report that shouldn't count, and restoring it.
import calls { Seen }
import server/backend { Tx, User }
import ../share/glaze { Sentence }
import ./access
import ./reports { Firing }
import ./state { Ruling, State }

export mutation strike(
  user: User,
  edit db: State,
  edit tx: Tx,
  id: Text,
  seen: Seen<Firing>,
  reason: Sentence,
) {
  rule_on(edit db, user, id, seen, tx.now, Ruling { by_id: user.id, reason })
}

export mutation restore(user: User, edit db: State, edit tx: Tx, id: Text, seen: Seen<Firing>) {
  rule_on(edit db, user, id, seen, tx.now, none)
}

fn rule_on(edit db: State, user: User, id: Text, seen: Seen<Firing>, now: Moment, strike: Ruling?) {
  key: state.ReportKey = (id, seen.value.number, seen.value.tester_id)
  var report = access.report_to_judge(db, user, key)
  seen.check_unchanged(reports.firing_of(db, user, key, report, now))
  report.strike = strike
  db.reports.put(key, report)
}
