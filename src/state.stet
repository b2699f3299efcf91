// What the server saves, and the rules that it follows. Rows are held in memory, and each change is
// synced to a log on disk before the reply is sent.
import unicode
import server/members
import server/saved_state
import server/store
import ../share/designs { Plan }
import ../share/materials { Finish }
import ../share/parts { Cut, Part, PartId }
import ./audit
import ./entry { Entry, Signature, Status }
import ./roles { Role }
import ./rules
import ./sound

// A form shows the message that follows each `where`.
pub type UserName = Text
  where not it.is_blank() and it.char_count() <= 100, "Enter a name of up to 100 characters."

pub type KitchenName = Text
  where not it.is_blank() and it.char_count() <= 60, "Enter a name of up to 60 characters."

pub type CabinetCode = Text
  where not it.is_blank() and it.char_count() <= 6, "Enter a short code, such as B3."

pub data Kitchen { name: KitchenName, finish: Finish, is_delivered: Bool = false }

// A change to the size or the sheet of the part that has this number.
pub data Correction { number: Int, was: Cut, now: Cut, made: Signature }

// The parts are saved, so that a later change to a design can't alter what was built. A part's
// number is its place in the list, so an extra that's removed stays there.
pub data Cabinet {
  kitchen_id: Text,
  code: CabinetCode,
  plan: Plan,
  parts: List<Part>,                   // as they're to be cut now
  removed: List<Int> = [],             // the numbers of those extras
  corrections: List<Correction> = [],  // with the oldest first
}

// The parts that haven't been removed, each with its number.
pub fn Cabinet.numbered_parts(self) -> List<(Int, Part)> {
  gone = Set.of(@removed)
  List
    .filled_by(@parts.size, i => (i + 1, copy @parts[i]))
    .filter(((number, _)) => not gone.has(number))
}

pub fn Cabinet.times_corrected(self, number: Int) -> Int {
  @corrections.count(it => it.number == number)
}

pub fn Cabinet.has_front(self, number: Int) -> Bool {
  1 <= number <= @parts.size and @parts[number - 1].is_front() and not @removed.has(number)
}

// Gives a part another size or sheet, and records that.
pub fn Cabinet.correct(edit self, number: Int, now: Cut, made: Signature) {
  edit part = @parts[number - 1]
  @corrections.push(Correction { number, was: part.cut(), now, made })
  (part.size, part.stock) = (now.size, now.stock)
}

pub data CabinetIndexes { kitchen: store.Index<Text>, code: store.Index<(Text, Text)> }

pub CabinetIndexes is store.Indexes<Text, Cabinet> {
  fn add_keys(edit self, _id: Text, cabinet: Cabinet) {
    @kitchen.add(cabinet.kitchen_id)
    @code.add_unique((cabinet.kitchen_id, unicode.name_key(cabinet.code)))
  }
}

// Fronts that are cut in this order from one sheet, so that the grain runs across them.
pub data GrainSet { kitchen_id: Text, part_ids: List<PartId> }

pub data SetIndexes {
  kitchen: store.Index<Text>,
  cabinet: store.Index<Text>,
  part: store.Index<(Text, Int)>,
}

pub SetIndexes is store.Indexes<Text, GrainSet> {
  fn add_keys(edit self, _id: Text, set: GrainSet) {
    claim every key: (Text, Int) {
      @part.has(key) == ((old @part).has(key) or set.part_ids.any(id => id.as_key() == key))
    }

    claim every key: Text {
      @cabinet.has(key) == ((old @cabinet).has(key) or set.part_ids.any(id => id.cabinet_id == key))
    }

    @kitchen.add(set.kitchen_id)
    for id in set.part_ids {
      @cabinet.add(id.cabinet_id)
      @part.add_unique(id.as_key())  // The store refuses to put a front in a second set.
    }
  }
}

pub data EntryIndexes {
  owed_part: store.Index<(Text, Int)>,
  recut_part: store.Index<(Text, Int)>,
  cabinet: store.Index<Text>,
  status: store.Index<Text>,
  closed: store.Index<Moment>,
}

pub EntryIndexes is store.Indexes<Int, Entry> {
  fn add_keys(edit self, _number: Int, entry: Entry) {
    claim every key: (Text, Int) {
      @owed_part.has(key)
        == ((old @owed_part).has(key)
          or (entry.is_owed() and entry.part_ids.any(id => id.as_key() == key)))
    }

    claim every key: (Text, Int) {
      @recut_part.has(key)
        == ((old @recut_part).has(key)
          or (entry.recut is not none and entry.part_ids.any(id => id.as_key() == key)))
    }

    claim every key: Text {
      @cabinet.has(key)
        == ((old @cabinet).has(key) or entry.part_ids.any(id => id.cabinet_id == key))
    }

    claim every key: Text {
      @status.has(key) == ((old @status).has(key) or key == entry.status().name)
    }

    @status.add(entry.status().name)
    if entry.closed_at() is some(at) { @closed.add(at) }
    for id in entry.part_ids {
      @cabinet.add(id.cabinet_id)
      match entry.status() {
        :owed => @owed_part.add_unique(id.as_key())  // The store refuses to owe a part twice.
        :recut => @recut_part.add(id.as_key())
        :released => {}
      }
    }
  }
}

// Everyone in the shop may see all of these rows, so none is private.
pub type State {
  // By user id. Show these to others, and not email addresses.
  pub names: store.Table<Text, UserName> = store.Table(),
  pub kitchens: store.Table<Text, Kitchen> = store.Table(),  // by id
  pub cabinets: store.Table<Text, Cabinet, store.InMemory, CabinetIndexes> = store.Table(),
  pub sets: store.Table<Text, GrainSet, store.InMemory, SetIndexes> = store.Table(),

  // By number, counting from 1.
  pub entries: store.Table<Int, Entry, store.InMemory, EntryIndexes> = store.Table(),
}

pub State is store.Tables

pub fn State.part(self, id: PartId) -> Part? {
  claim result == sound.part_at(@cabinets.contents(), id)

  cabinet = try @cabinets.get(id.cabinet_id)
  if cabinet.removed.has(id.number) { return none }
  if 1 <= id.number <= cabinet.parts.size { cabinet.parts[id.number - 1] } else { none }
}

// A part's size and sheet before any correction, which is all that an older entry can have had.
pub fn State.first_cut(self, id: PartId) -> Cut? {
  claim result == sound.first_cut(@cabinets.contents(), id)

  cabinet = try @cabinets.get(id.cabinet_id)
  if cabinet.corrections.first_where(it => it.number == id.number) is some(first) {
    return first.was
  }

  @part(id)?.cut()
}

// The present sizes and sheets of an entry's parts.
pub fn State.cuts_of(self, part_ids: [PartId]) -> List<Cut> {
  claim sound.are_cut_as(@cabinets.contents(), part_ids, result)

  part_ids.map(id => (@part(id) else panic("an entry's parts exist")).cut())
}

// The size and the sheet that an entry shows for the part at this position.
pub fn State.cut_in(self, entry: Entry, at: Int) -> Cut? {
  require 0 <= at < entry.part_ids.size
  claim result == sound.cut_in(@cabinets.contents(), entry, at)

  if entry.is_owed() { return @part(entry.part_ids[at])?.cut() }
  if at < entry.closed_with.size { entry.closed_with[at] } else { @first_cut(entry.part_ids[at]) }
}

// What that part was when the entry began.
pub fn State.began_as(self, entry: Entry, at: Int) -> Cut? {
  require 0 <= at < entry.part_ids.size
  claim result == sound.began_as(@cabinets.contents(), entry, at)

  if at < entry.began_with.size { entry.began_with[at] } else { @first_cut(entry.part_ids[at]) }
}

// The rules and the mutations both use these lookups, so each claims what it finds in terms of the
// rows themselves, with no index.

pub fn State.set_of(self, id: PartId) -> GrainSet? {
  claim every _, set in @sets.contents() {
    if set.part_ids.has(id) { result == set }
  }

  claim if result is some(found) {
    found.part_ids.has(id) and any _, set in @sets.contents() { set == found }
  }

  @sets.find(it => it.part, id.as_key())?.1
}

// The parts to recut if this one is spoiled, in the order that they're cut.
pub fn State.called_back_with(self, id: PartId) -> List<PartId> {
  claim every _, set in @sets.contents() {
    if set.part_ids.has(id) { result == set.part_ids }
  }

  claim result == [id] or any _, set in @sets.contents() { set.part_ids.has(id) }

  @set_of(id)?.part_ids else [id]
}

pub spec fn State.owes(self, id: PartId) -> Bool {
  any _, entry in @entries.contents() { entry.is_owed() and entry.part_ids.has(id) }
}

pub fn State.owed_entry(self, id: PartId) -> (Int, Entry)? {
  claim (result is not none) == @owes(id)
  claim if result is some((number, entry)) {
    @entries.row(number) == entry and entry.is_owed() and entry.part_ids.has(id)
  }

  @entries.find(it => it.owed_part, id.as_key())
}

// Every entry that's owed, with the one that has waited longest first.
pub fn State.owed_entries(self) -> List<(Int, Entry)> {
  claim every (number, entry) in result { @entries.row(number) == entry and entry.is_owed() }
  claim every number, entry in @entries.contents() {
    if entry.is_owed() {
      any row in result { row.0 == number }
    }
  }

  claim every i in 0..result.size {
    every j in 0..i { result[j].0 < result[i].0 }
  }

  @entries.all_with_key(it => it.status, Status.owed.name).to_list()
}

pub fn State.owes_any(self, part_ids: [PartId]) -> Bool {
  claim result == any id in part_ids { @owes(id) }

  part_ids.any(id => @entries.count_by(it => it.owed_part, id.as_key()) > 0)
}

pub fn State.times_recut(self, id: PartId) -> Int {
  spec recuts =
    @entries.contents().filter((_, entry) => entry.recut is not none and entry.part_ids.has(id))
  claim result == min(recuts.size(), 1 << 50)  // The store counts no higher.

  @entries.count_by(it => it.recut_part, id.as_key())
}

pub spec fn State.was_last_recut_in(self, number: Int, id: PartId) -> Bool {
  @entries.row(number) is some(entry)
    and entry.recut is not none
    and entry.part_ids.has(id)
    and every other_number, other in @entries.contents() {
      other_number <= number or other.recut is none or not other.part_ids.has(id)
    }
}

pub fn State.last_recut(self, id: PartId) -> (Int, Entry)? {
  claim every number: Int { @was_last_recut_in(number, id) == (result?.0 == number) }
  claim if result is some((number, entry)) { @entries.row(number) == entry }

  @entries.all_with_key(it => it.recut_part, id.as_key()).reversed().limit(1).to_list().first()
}

pub fn State.is_in_log(self, cabinet_id: Str) -> Bool {
  claim result == any _, entry in @entries.contents() {
    any id in entry.part_ids { id.cabinet_id == cabinet_id }
  }

  @entries.count_by(it => it.cabinet, cabinet_id) > 0
}

pub fn State.is_in_an_entry(self, id: PartId) -> Bool {
  claim result == any _, entry in @entries.contents() { entry.part_ids.has(id) }

  @entries
    .all_with_key(it => it.cabinet, id.cabinet_id)
    .to_list()
    .any(((_, entry)) => entry.part_ids.has(id))
}

pub const database = saved_state.Database<State>.new()

// Users sign in with an email address that they've shown is theirs. Their session is in a cookie.
pub const store_options: saved_state.Options = saved_state.Options {
  members: members.Options {
    token_transport: :cookie,
    names: :confirmed_emails,
    top_role: Role.foreman.rank(),  // so that a foreman who leaves can be removed by another
  },
}

pub State is saved_state.Stored {
  keeps_members = true
  keeps_jobs = true
  staff_role = Role.foreman.rank()  // The lowest rank for an export that takes `Staff`.

  // This runs after every change, whichever mutation made it. If a rule is broken, nothing is
  // saved. Each `proved require` has `stet prove` show that no mutation breaks its rule.
  fn rules(before: State, after: State, edit tx: saved_state.Tx) {
    State { names, kitchens, cabinets, sets, entries } = after
    (is_foreman, is_sawyer) = (tx.role == Role.foreman.rank(), tx.role == Role.sawyer.rank())
    signature = Signature { user_id: tx.user_id, at: tx.now }

    only_own_name = names.all_changes(before.names, (member_id, _, _) => member_id == tx.user_id)
    tx.guard_rule("only the foreman sets someone else's name", only_own_name or is_foreman)

    same_setup = kitchens.all_changes(before.kitchens, (_, _, _) => false)
      and cabinets.all_changes(before.cabinets, (_, _, _) => false)
      and sets.all_changes(before.sets, (_, _, _) => false)
    kept_setup = tx.keeps_rule("only the foreman sets up kitchens", is_foreman or same_setup)
    proved require kept_setup

    same_materials = kitchens.all_changes(
      before.kitchens,
      (_, was, now) => was is none or now is none or now?.finish == was?.finish,
    )
    kept_materials = tx.keeps_rule("a kitchen's materials don't change", same_materials)
    proved require kept_materials

    own_names = kitchens.all_changes(
      before.kitchens,
      (id, was, now) => rules.takes_no_others_name(after, id, was, now),
    )
    kept_names = tx.keeps_rule("no kitchen takes another's name", own_names)
    proved require kept_names

    idle_sets = sets.all_old_rows(before.sets, set => not before.owes_any(set.part_ids))
      and sets.all_new_values(before.sets, set => set.part_ids, ids => not before.owes_any(ids))
    kept_sets = tx.keeps_rule("a set doesn't change while its fronts are owed", idle_sets)
    proved require kept_sets

    same_cabinets = cabinets.all_changes(
      before.cabinets,
      (id, was, now) => rules.is_same_cabinet(was, now) or not after.is_in_log(id),
    )
    kept_cabinets =
      tx.keeps_rule("a cabinet in the log is kept, with its code and its plan", same_cabinets)
    proved require kept_cabinets

    same_numbers =
      cabinets.all_changes(before.cabinets, (_, was, now) => rules.keeps_numbers(was, now))
    kept_numbers = tx.keeps_rule("a part's number never comes to mean another part", same_numbers)
    proved require kept_numbers

    only_idle_extras = cabinets.all_changes(
      before.cabinets,
      (id, was, now) => rules.removes_only_idle_extras(after, id, was, now),
    )
    kept_parts =
      tx.keeps_rule("only an extra that's in no entry and no set is removed", only_idle_extras)
    proved require kept_parts

    recorded = cabinets.all_changes(
      before.cabinets,
      (_, was, now) => rules.records_corrections(was, now, signature),
    )
    kept_corrections =
      tx.keeps_rule("a part's size and sheet only change by a correction", recorded)
    proved require kept_corrections

    whole_sets = entries.all_changes(
      before.entries,
      (_, was, now) => rules.starts_with_whole_set(after, was, now),
    )
    kept_whole_sets = tx.keeps_rule("a new entry is for the spoiled part's whole set", whole_sets)
    proved require kept_whole_sets

    same_history =
      entries.all_changes(before.entries, (_, was, now) => rules.keeps_history(was, now))
    kept_history = tx.keeps_rule("an old entry is kept as it was", same_history)
    proved require kept_history

    true_cuts =
      entries.all_changes(before.entries, (_, was, now) => rules.records_cuts(after, was, now))
    kept_cuts =
      tx.keeps_rule("an entry records the sizes that it begins and closes with", true_cuts)
    proved require kept_cuts

    honest =
      entries.all_changes(before.entries, (_, was, now) => rules.keeps_reports(was, now, signature))
    kept_reports = tx.keeps_rule("nobody forges or rewrites a report", honest)
    proved require kept_reports

    only_own = entries.all_changes(
      before.entries,
      (_, was, now) => rules.withdraws_only_own(was, now, tx.user_id),
    )
    kept_withdrawals =
      tx.keeps_rule("only its author or the foreman withdraws a report", only_own or is_foreman)
    proved require kept_withdrawals

    by_sawyer = entries.all_changes(before.entries, (_, was, now) => {
      now?.recut == was?.recut or (is_sawyer and was is not none and now?.recut == signature)
    })

    kept_recuts = tx.keeps_rule("only the sawyer marks parts recut", by_sawyer)
    proved require kept_recuts

    // These rest on no test at run time. Only state.tests skips them, to break rules on purpose.
    if not tx.skips_proof {
      proved require if sound.is_sound(before) { sound.is_sound(after) }
      proved require if sound.is_sound(before) { sound.keeps_closed_cuts(before, after) }
    }
  }

  // When a release starts on rows that were saved under other invariants, this is given an empty
  // `before`, and the release doesn't start unless they're sound. A change needs no audit, since
  // it's proved above.
  fn invariants(before: State, after: State, edit checks: saved_state.Checks) {
    broken: Literal? = if before.kitchens.size() > 0 { none } else { audit.broken_rule(after) }
    checks.guard_rule(broken else "the saved rows are sound", broken is none)
    proved require if sound.is_sound(before) and broken is none and checks.have_passed() {
      sound.is_sound(after)
    }
  }
}
