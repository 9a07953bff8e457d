// The reports on one entry.
import avatar { Avatar }
import calls
import widgets/dialog
import widgets/relative_time { RelativeTime }
import ../../src/judging
import ../../src/reports { Firing }
import ./report_forms { ReportEditor }
import ./report_photo { PhotoPicker, ReportPhoto }
import ./ruling_dialog { RulingDialog, bar_warning }

pub view ReportList(id: Text, firings: List<Firing>, judging_would_bar: Bool) {
  <div id="firings" class="card stack">
    <h2>"Out of the kiln"</h2>
    if firings.is_empty() { <p class="muted">"Nobody has reported a firing."</p> }
    for firing in firings key firing.tester_id {
      <ReportRow id={id} firing={firing} would_bar={judging_would_bar}/>
    }
  </div>
}

view ReportRow(id: Text, firing: Firing, would_bar: Bool) {
  <article class="firing">
    <Avatar name={firing.tester}/>
    <div class="stack">
      <div class="byline">
        <div>
          <strong>{firing.tester}</strong>
          <small class="muted">
            if not firing.findings.clay.is_blank() { "{firing.findings.clay} · " }
            <RelativeTime at={firing.filed_at} is_past={true}/>
          </small>
        </div>
        <OutcomeBadge firing={firing}/>
      </div>
      if not firing.findings.notes.is_blank() { <p class="prose">{firing.findings.notes}</p> }
      <ReportPhoto firing={firing}/>
      if firing.strike is some(notice) { <p class="alert warning">{notice}</p> }
      if firing.may_change {
        <PhotoPicker id={id} firing={firing}/>
        <OwnButtons id={id} firing={firing}/>
      }
      if firing.may_judge {
        <JudgeButtons id={id} firing={firing} would_bar={would_bar}/>
      }
    </div>
  </article>
}

pub view OutcomeBadge(firing: Firing) {
  outcome = firing.findings.outcome

  if firing.strike is none {
    <span class="badge end" class.success={outcome is :success}>{outcome.label}</span>
  } else {
    <span class="badge warning end">"Doesn't count"</span>
  }
}

view OwnButtons(id: Text, firing: Firing) {
  live decision = calls.deciding_on(firing.findings)
  var is_editing = false

  fn delete() {
    detail = "Any points that it gave will be taken back."
    if await dialog.confirm(
      "Delete your report?",
      detail: detail,
      accept: "Delete",
      is_destructive: true,
    ) {
      await Server.reports.delete(id, firing.number, @decision.seen)
    }
  }

  <div class="row">
    <button class="small" on.click={@is_editing = true}>"Change report"</button>
    <button class="small" on.click={await delete()}>"Delete report"</button>
  </div>
  if @is_editing {
    <ReportEditor
      id={id}
      number={firing.number}
      findings={firing.findings}
      on.close={@is_editing = false}
    />
  }
}

view JudgeButtons(id: Text, firing: Firing, would_bar: Bool) {
  live decision = calls.deciding_on(firing)
  var is_striking = false

  fn restore() {
    question: Text = "Restore {firing.tester}'s report?"
    if not would_bar or await dialog.confirm(question, detail: bar_warning, accept: "Restore it") {
      await Server.judging.restore(id, @decision.seen)
    }
  }

  <div class="row">
    if firing.strike is none {
      <button
        class="small"
        aria-label="Strike {firing.tester}'s report"
        on.click={@is_striking = true}
      >
        "Strike"
      </button>
    } else {
      <button
        class="small"
        aria-label="Restore {firing.tester}'s report"
        on.click={await restore()}
      >
        "Restore"
      </button>
    }
  </div>
  if @is_striking {
    <RulingDialog
      title="Strike {firing.tester}'s report?"
      detail="It will earn no points, and other members won't see its notes or photo. You can restore it later."
      accept="Strike it"
      would_bar={would_bar}
      on.rule={await Server.judging.strike(id, @decision.seen, value)}
      on.close={@is_striking = false}
    />
  }
}
