// What the server saves, and the rules that every change has to pass. The rows are held in memory,
// and each change is synced to a log on disk before the reply is sent.
part state/rows, state/indexes, state/lookups

import unicode
import server/members
import server/saved_state
import server/store
import ../share/designs { Plan }
import ../share/materials { Finish }
import ../share/parts { Cut, Part, PartId }
import ./audit
import ./entry { Entry, Signature, Status }
import ./roles { Role }
import ./rules { Change }
import ./sound

// Everyone in the shop may see all of these rows, so none is private.
pub type State {
  // By user id. Show these to others, and not email addresses.
  pub names: store.Table<Text, UserName> = store.Table(),
  pub kitchens: store.Table<Text, Kitchen> = store.Table(),  // by id
  pub cabinets: store.Table<Text, Cabinet, store.InMemory, CabinetIndexes> = store.Table(),
  pub sets: store.Table<Text, GrainSet, store.InMemory, SetIndexes> = store.Table(),

  // By number, counting from 1.
  pub entries: store.Table<Int, Entry, store.InMemory, EntryIndexes> = store.Table(),
}

pub State is store.Tables

pub const database = saved_state.Database<State>.new()

// Users sign in with an email address that they've shown is theirs. Their session is in a cookie.
pub const store_options: saved_state.Options = saved_state.Options {
  members: members.Options {
    token_transport: :cookie,
    names: :confirmed_emails,
    top_role: Role.foreman.rank(),  // so that a foreman who leaves can be removed by another
  },
}

pub State is saved_state.Stored {
  keeps_members = true
  keeps_jobs = true
  staff_role = Role.foreman.rank()  // The lowest rank for an export that takes `Staff`.

  // This runs after every change, whichever mutation made it. If a rule is broken, nothing is
  // saved. rules.stet has each one's condition.
  fn rules(before: State, after: State, edit tx: saved_state.Tx) {
    // A new table won't compile until it's listed here, so that its rules aren't forgotten.
    State { names: _, kitchens: _, cabinets: _, sets: _, entries: _ } = after
    change = Change {
      before,
      after,
      rank: tx.role,
      made: Signature { user_id: tx.user_id, at: tx.now },
    }

    tx.guard_rule("only the foreman sets someone else's name", change.may_set_names())

    // These are also proved of every mutation. Each has its own `proved require`, so that a failed
    // proof says which rule is at fault.
    var kept = tx.keeps_rule("only the foreman sets up kitchens", change.may_set_up())
    proved require kept

    kept = tx.keeps_rule("a kitchen's materials don't change", change.keeps_materials())
    proved require kept

    kept = tx.keeps_rule("no kitchen takes another's name", change.takes_no_others_name())
    proved require kept

    kept = tx.keeps_rule("a set doesn't change while its fronts are owed", change.keeps_owed_sets())
    proved require kept

    kept = tx.keeps_rule(
      "a cabinet in the log is kept, with its code and its plan",
      change.keeps_cabinets_in_log(),
    )
    proved require kept

    kept = tx.keeps_rule("a part's number never comes to mean another part", change.keeps_numbers())
    proved require kept

    kept = tx.keeps_rule(
      "only an extra that's in no entry and no set is removed",
      change.removes_only_idle_extras(),
    )
    proved require kept

    kept = tx.keeps_rule(
      "a part's size and sheet only change by a correction",
      change.records_each_correction(),
    )
    proved require kept

    kept =
      tx.keeps_rule("a new entry is for the spoiled part's whole set", change.starts_whole_sets())
    proved require kept

    kept = tx.keeps_rule("an old entry is kept as it was", change.keeps_history())
    proved require kept

    kept = tx.keeps_rule(
      "an entry records the sizes that it begins and closes with",
      change.records_cuts(),
    )
    proved require kept

    kept = tx.keeps_rule("nobody forges or rewrites a report", change.keeps_reports())
    proved require kept

    kept = tx.keeps_rule("only its author or the foreman withdraws a report", change.may_withdraw())
    proved require kept

    kept = tx.keeps_rule("only the sawyer marks parts recut", change.may_recut())
    proved require kept

    // These rest on no test at run time. Only state.tests skips them, to break rules on purpose.
    if not tx.skips_proof {
      proved require if sound.is_sound(before) { sound.is_sound(after) }
      proved require if sound.is_sound(before) { sound.keeps_closed_cuts(before, after) }
    }
  }

  // When a release starts on rows that were saved under other invariants, this is given an empty
  // `before`, and the release doesn't start unless they're sound. A change needs no audit, since
  // it's proved above.
  fn invariants(before: State, after: State, edit checks: saved_state.Checks) {
    broken: Literal? = if before.kitchens.size() > 0 { none } else { audit.broken_rule(after) }
    checks.guard_rule(broken else "the saved rows are sound", broken is none)
    proved require if sound.is_sound(before) and broken is none and checks.have_passed() {
      sound.is_sound(after)
    }
  }
}
