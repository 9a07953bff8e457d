// What the server saves, and the rules that every change has to follow. Rows are held in memory,
// and each change is synced to a log on disk before the reply is sent.
import server/members
import server/saved_state
import server/store
import ../share/contest { Award, Terms }
import ../share/glaze { Formula, Promise }
import ./roles { Role }
import ./rules

pub type UserName = Text
  where not it.is_blank() and it.char_count() <= 100, "Enter a name of up to 100 characters."

// `promise` and `formula` are the starting recipe's.
pub data Challenge { host_id: Text, terms: Terms, award: Award, promise: Promise, formula: Formula }

pub fn Challenge.is_open(self, now: Moment) -> Bool { now < @terms.closes_at }

pub type State {
  // By user id. Show these to others, and not email addresses.
  pub names: store.Table<Text, UserName> = store.Table(),
  pub challenges: store.Table<Text, Challenge> = store.Table(),  // by id
}

pub State is store.Tables

pub const database = saved_state.Database<State>.new()

// Users sign in with an email address that they've shown is theirs. Their session is in a cookie.
pub const store_options: saved_state.Options = saved_state.Options {
  members: members.Options {
    token_transport: :cookie,
    names: :confirmed_emails,
    top_role: Role.admin.rank(),  // so that an admin who leaves can be removed by another
  },
}

pub State is saved_state.Stored {
  keeps_members = true
  keeps_jobs = true
  staff_role = Role.staff.rank()  // The lowest rank for an export that takes `Staff`.

  // This runs after every change, and nothing is saved if a rule is broken. Each `proved require`
  // also has `stet prove` show that no mutation can break that rule. rules.stet spells them out.
  fn rules(before: State, after: State, edit tx: saved_state.Tx) {
    // A new table won't compile until it's listed here, as a reminder to give it rules.
    State { names: _, challenges: _ } = after

    tx.guard_rule("only staff can set someone else's name", rules.own_name(before, after, tx))

    kept_hosts =
      tx.keeps_rule("nobody hosts in someone else's name", rules.own_challenges(before, after, tx))
    proved require kept_hosts

    kept_starts = tx.keeps_rule(
      "a challenge's host, starting recipe and award never change",
      rules.starts_are_fixed(before, after),
    )
    proved require kept_starts
  }
}
