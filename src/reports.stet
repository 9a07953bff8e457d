// Reporting on a firing of someone else's entry.
import calls { Edit, Seen }
import server/backend { Tx, User }
import ../share/contest { Findings }
import ../share/glaze { Promise }
import ./access
import ./state { Report, State }

// `promise` is the one that the tester read, so that they can't vouch for one that they haven't.
export mutation file(
  user: User,
  edit db: State,
  edit tx: Tx,
  id: Text,
  number: Size,
  promise: Seen<Promise>,
  findings: Findings,
) {
  access.permit(access.report_refusal(db, user, id, number, tx.now))
  promise.check_unchanged(access.entry(db, user, id, number).promise)
  db.reports.insert((id, number, user.id), Report { findings, filed_at: tx.now })
}

export mutation revise(
  user: User,
  edit db: State,
  edit tx: Tx,
  id: Text,
  number: Size,
  findings: Edit<Findings>,
) -> Findings {
  var report = access.report_to_change(db, user, id, number, tx.now)
  report.findings = findings.over(report.findings)
  db.reports.put((id, number, user.id), report)
  report.findings
}

export mutation delete(
  user: User,
  edit db: State,
  edit tx: Tx,
  id: Text,
  number: Size,
  findings: Seen<Findings>,
) {
  findings.check_unchanged(access.report_to_change(db, user, id, number, tx.now).findings)
  db.reports.remove((id, number, user.id))
}
