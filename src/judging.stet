// Striking a report that shouldn't count, and restoring it. Either bars the judge from entering.
import calls { Seen }
import server/backend { Tx, User }
import ../share/glaze { Sentence }
import ./access
import ./audit
import ./reports { ShownReport }
import ./state { Ruling, State }

export mutation strike(
  user: User,
  edit db: State,
  edit tx: Tx,
  id: Text,
  seen: Seen<ShownReport>,
  reason: Sentence,
) {
  rule_on(edit db, user, id, seen, tx.now, Ruling { by_id: user.id, reason })
}

export mutation restore(
  user: User,
  edit db: State,
  edit tx: Tx,
  id: Text,
  seen: Seen<ShownReport>,
) {
  rule_on(edit db, user, id, seen, tx.now, none)
}

fn rule_on(
  edit db: State,
  user: User,
  id: Text,
  seen: Seen<ShownReport>,
  now: Moment,
  strike: Ruling?,
) {
  key: state.ReportKey = (id, seen.value.number, seen.value.tester_id)
  var report = access.report_to_judge(db, user, key)
  seen.check_unchanged(reports.shown_report(db, user, key, report, now))
  if report.strike != strike { db.bars.put((id, user.id), ()) }
  report.strike = strike
  db.reports.put(key, report)
}

// Bars whoever is named in a strike, or in the withdrawal of another's entry. Each start does this,
// since a release from before there were bars may have saved those.
pub fn bar_for_saved_rulings(edit db: State) {
  claim identical(db, State { ..old db, bars: db.bars })
  claim every bar: (Text, Text) {
    (db.bars.row(bar) is not none)
      == ((old db).bars.row(bar) is not none or audit.has_a_ruling(old db, bar.0, bar.1))
  }

  strikes =
    db.reports.all().keys().filter_map(key => (key.0, try db.reports.get(key)?.strike?.by_id))
  withdrawals = db.entries.all().keys().filter_map(key => {
    entry = try db.entries.get(key)
    by_id = try entry.withdrawal?.by_id
    if by_id != entry.author_id { some((key.0, by_id)) } else { none }
  })

  bars = strikes + withdrawals
  for done, bar in bars {
    invariant identical(db, State { ..old db, bars: db.bars })
    invariant every key: (Text, Text) {
      (db.bars.row(key) is not none)
        == ((old db).bars.row(key) is not none or bars[..done].has(key))
    }

    if not db.bars.has(bar) { db.bars.insert(bar, ()) }
  }
}
