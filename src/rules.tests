// These tests break each rule on purpose. The mutations never do, so nothing else would notice if
// one were weakened or removed.
import ../share/contest { Terms }
import ../share/glaze { celadon, promise_of }
import ./state { Challenge }

const staff = Role.staff.rank()
const deadline = Moment.from_seconds(1_000)

fn challenge_by(host_id: Str) -> Challenge {
  terms = Terms { title: "Celadon", brief: "", closes_at: deadline }
  Challenge { host_id, terms, award: 100, promise: promise_of("Leach"), formula: celadon() }
}

// Hana hosts the challenge "c".
fn sample_state() -> State {
  var sample = State {}
  sample.challenges.insert("c", challenge_by("hana"))
  sample
}

// Returns the name of the rule that stops `user_id` from making this edit, or else "allowed".
fn verdict(
  user_id: Str,
  role: Int = 0,
  now: Moment = Moment.epoch(),
  make_edit: fn(edit State),
) -> Text {
  before = sample_state()
  var after = copy before, tx = saved_state.fake_tx(user_id, now, role)
  make_edit(edit after)
  saved_state.run_rules(before, after, edit tx)
  if tx.broken_rule is some(rule) { "{rule}" } else { "allowed" }
}

test "only staff can set someone else's name" {
  expect verdict("ann", db => db.names.put("ann", "Ann")) == "allowed"
  expect verdict("bo", staff, db => db.names.put("ann", "Ann")) == "allowed"
  expect verdict("bo", db => db.names.put("ann", "Ann")).contains("someone else's name")
}

test "nobody hosts in someone else's name" {
  expect verdict("ann", db => db.challenges.put("d", challenge_by("ann"))) == "allowed"
  expect verdict("bo", db => db.challenges.put("d", challenge_by("ann"))).contains("nobody hosts")
}

test "a challenge's host, starting recipe and award never change" {
  saved = challenge_by("hana")
  changed = each(
    challenge_by("sam"),
    Challenge { ..saved, award: 5 },
    Challenge { ..saved, promise: promise_of("Shino") },
    Challenge { ..saved, formula: glaze.Formula { ..celadon(), cone: 6 } },
  )
  expect verdict("sam", staff, db => db.challenges.put("c", changed)).contains("never change")
}
