// What the server saves, and the rules that it follows. Rows are held in memory, and each change is
// synced to a log on disk before the reply is sent.
part state/rows, state/indexes, state/lookups

import unicode
import server/members
import server/saved_state
import server/store
import ../share/designs { Plan }
import ../share/materials { Finish }
import ../share/parts { Cut, Part, PartId }
import ./audit
import ./entry { Entry, Signature, Status }
import ./roles { Role }
import ./rules
import ./sound

// Everyone in the shop may see all of these rows, so none is private.
pub type State {
  // By user id. Show these to others, and not email addresses.
  pub names: store.Table<Text, UserName> = store.Table(),
  pub kitchens: store.Table<Text, Kitchen> = store.Table(),  // by id
  pub cabinets: store.Table<Text, Cabinet, store.InMemory, CabinetIndexes> = store.Table(),
  pub sets: store.Table<Text, GrainSet, store.InMemory, SetIndexes> = store.Table(),

  // By number, counting from 1.
  pub entries: store.Table<Int, Entry, store.InMemory, EntryIndexes> = store.Table(),
}

pub State is store.Tables

pub const database = saved_state.Database<State>.new()

// Users sign in with an email address that they've shown is theirs. Their session is in a cookie.
pub const store_options: saved_state.Options = saved_state.Options {
  members: members.Options {
    token_transport: :cookie,
    names: :confirmed_emails,
    top_role: Role.foreman.rank(),  // so that a foreman who leaves can be removed by another
  },
}

pub State is saved_state.Stored {
  keeps_members = true
  keeps_jobs = true
  staff_role = Role.foreman.rank()  // The lowest rank for an export that takes `Staff`.

  // This runs after every change, whichever mutation made it. If a rule is broken, nothing is
  // saved. Each `proved require` has `stet prove` show that no mutation breaks its rule.
  fn rules(before: State, after: State, edit tx: saved_state.Tx) {
    State { names, kitchens, cabinets, sets, entries } = after
    (is_foreman, is_sawyer) = (tx.role == Role.foreman.rank(), tx.role == Role.sawyer.rank())
    signature = Signature { user_id: tx.user_id, at: tx.now }

    only_own_name = names.all_changes(before.names, (member_id, _, _) => member_id == tx.user_id)
    tx.guard_rule("only the foreman sets someone else's name", only_own_name or is_foreman)

    same_setup = kitchens.all_changes(before.kitchens, (_, _, _) => false)
      and cabinets.all_changes(before.cabinets, (_, _, _) => false)
      and sets.all_changes(before.sets, (_, _, _) => false)
    kept_setup = tx.keeps_rule("only the foreman sets up kitchens", is_foreman or same_setup)
    proved require kept_setup

    same_materials = kitchens.all_changes(
      before.kitchens,
      (_, was, now) => was is none or now is none or now?.finish == was?.finish,
    )
    kept_materials = tx.keeps_rule("a kitchen's materials don't change", same_materials)
    proved require kept_materials

    own_names = kitchens.all_changes(
      before.kitchens,
      (id, was, now) => rules.takes_no_others_name(after, id, was, now),
    )
    kept_names = tx.keeps_rule("no kitchen takes another's name", own_names)
    proved require kept_names

    idle_sets = sets.all_old_rows(before.sets, set => not before.owes_any(set.part_ids))
      and sets.all_new_values(before.sets, set => set.part_ids, ids => not before.owes_any(ids))
    kept_sets = tx.keeps_rule("a set doesn't change while its fronts are owed", idle_sets)
    proved require kept_sets

    same_cabinets = cabinets.all_changes(
      before.cabinets,
      (id, was, now) => rules.is_same_cabinet(was, now) or not after.is_in_log(id),
    )
    kept_cabinets =
      tx.keeps_rule("a cabinet in the log is kept, with its code and its plan", same_cabinets)
    proved require kept_cabinets

    same_numbers =
      cabinets.all_changes(before.cabinets, (_, was, now) => rules.keeps_numbers(was, now))
    kept_numbers = tx.keeps_rule("a part's number never comes to mean another part", same_numbers)
    proved require kept_numbers

    only_idle_extras = cabinets.all_changes(
      before.cabinets,
      (id, was, now) => rules.removes_only_idle_extras(after, id, was, now),
    )
    kept_parts =
      tx.keeps_rule("only an extra that's in no entry and no set is removed", only_idle_extras)
    proved require kept_parts

    recorded = cabinets.all_changes(
      before.cabinets,
      (_, was, now) => rules.records_corrections(was, now, signature),
    )
    kept_corrections =
      tx.keeps_rule("a part's size and sheet only change by a correction", recorded)
    proved require kept_corrections

    whole_sets = entries.all_changes(
      before.entries,
      (_, was, now) => rules.starts_with_whole_set(after, was, now),
    )
    kept_whole_sets = tx.keeps_rule("a new entry is for the spoiled part's whole set", whole_sets)
    proved require kept_whole_sets

    same_history =
      entries.all_changes(before.entries, (_, was, now) => rules.keeps_history(was, now))
    kept_history = tx.keeps_rule("an old entry is kept as it was", same_history)
    proved require kept_history

    true_cuts =
      entries.all_changes(before.entries, (_, was, now) => rules.records_cuts(after, was, now))
    kept_cuts =
      tx.keeps_rule("an entry records the sizes that it begins and closes with", true_cuts)
    proved require kept_cuts

    honest =
      entries.all_changes(before.entries, (_, was, now) => rules.keeps_reports(was, now, signature))
    kept_reports = tx.keeps_rule("nobody forges or rewrites a report", honest)
    proved require kept_reports

    only_own = entries.all_changes(
      before.entries,
      (_, was, now) => rules.withdraws_only_own(was, now, tx.user_id),
    )
    kept_withdrawals =
      tx.keeps_rule("only its author or the foreman withdraws a report", only_own or is_foreman)
    proved require kept_withdrawals

    by_sawyer = entries.all_changes(before.entries, (_, was, now) => {
      now?.recut == was?.recut or (is_sawyer and was is not none and now?.recut == signature)
    })

    kept_recuts = tx.keeps_rule("only the sawyer marks parts recut", by_sawyer)
    proved require kept_recuts

    // These rest on no test at run time. Only state.tests skips them, to break rules on purpose.
    if not tx.skips_proof {
      proved require if sound.is_sound(before) { sound.is_sound(after) }
      proved require if sound.is_sound(before) { sound.keeps_closed_cuts(before, after) }
    }
  }

  // When a release starts on rows that were saved under other invariants, this is given an empty
  // `before`, and the release doesn't start unless they're sound. A change needs no audit, since
  // it's proved above.
  fn invariants(before: State, after: State, edit checks: saved_state.Checks) {
    broken: Literal? = if before.kitchens.size() > 0 { none } else { audit.broken_rule(after) }
    checks.guard_rule(broken else "the saved rows are sound", broken is none)
    proved require if sound.is_sound(before) and broken is none and checks.have_passed() {
      sound.is_sound(after)
    }
  }
}
