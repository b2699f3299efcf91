// What the server saves, and the rules that it follows. Rows are held in memory, and each change is
// synced to a log on disk before the reply is sent.
import unicode
import server/members
import server/saved_state
import server/store
import ../share/designs { Plan }
import ../share/materials { Finish }
import ../share/parts { Part, PartId }
import ./roles { Role }

// A form shows the message that follows each `where`.
pub type UserName = Text
  where not it.is_blank() and it.char_count() <= 100, "Enter a name of up to 100 characters."

pub type KitchenName = Text
  where not it.is_blank() and it.char_count() <= 60, "Enter a name of up to 60 characters."

pub type CabinetCode = Text
  where not it.is_blank() and it.char_count() <= 6, "Enter a short code, such as B3."

pub data Kitchen { name: KitchenName, finish: Finish, is_delivered: Bool = false }

// The parts are saved, so that a later change to a design can't alter what was built.
pub data Cabinet { kitchen_id: Text, code: CabinetCode, plan: Plan, parts: List<Part> }

pub data CabinetIndexes { kitchen: store.Index<Text>, code: store.Index<(Text, Text)> }

pub CabinetIndexes is store.Indexes<Text, Cabinet> {
  fn add_keys(edit self, _id: Text, cabinet: Cabinet) {
    @kitchen.add(cabinet.kitchen_id)
    @code.add_unique((cabinet.kitchen_id, unicode.name_key(cabinet.code)))
  }
}

// Fronts that are cut in this order from one sheet, so that the grain runs across them.
pub data GrainSet { kitchen_id: Text, part_ids: List<PartId> }

pub data SetIndexes {
  kitchen: store.Index<Text>,
  cabinet: store.Index<Text>,
  part: store.Index<(Text, Int)>,
}

pub SetIndexes is store.Indexes<Text, GrainSet> {
  fn add_keys(edit self, _id: Text, set: GrainSet) {
    @kitchen.add(set.kitchen_id)
    for id in set.part_ids {
      @cabinet.add(id.cabinet_id)
      @part.add_unique(id.as_key())  // The store refuses to put a front in a second set.
    }
  }
}

// Everyone in the shop may see all of these rows, so none is private.
pub type State {
  // By user id. Show these to others, and not email addresses.
  pub names: store.Table<Text, UserName> = store.Table(),
  pub kitchens: store.Table<Text, Kitchen> = store.Table(),  // by id
  pub cabinets: store.Table<Text, Cabinet, store.InMemory, CabinetIndexes> = store.Table(),
  pub sets: store.Table<Text, GrainSet, store.InMemory, SetIndexes> = store.Table(),
}

pub State is store.Tables

pub fn State.part(self, id: PartId) -> Part? {
  cabinet = try @cabinets.get(id.cabinet_id)
  if 1 <= id.number <= cabinet.parts.size { cabinet.parts[id.number - 1] } else { none }
}

pub fn State.set_of(self, id: PartId) -> GrainSet? { @sets.find(it => it.part, id.as_key())?.1 }

pub const database = saved_state.Database<State>.new()

// Users sign in with an email address that they've shown is theirs. Their session is in a cookie.
pub const store_options: saved_state.Options = saved_state.Options {
  members: members.Options {
    token_transport: :cookie,
    names: :confirmed_emails,
    top_role: Role.foreman.rank(),  // so that a foreman who leaves can be removed by another
  },
}

pub State is saved_state.Stored {
  keeps_members = true
  keeps_jobs = true
  staff_role = Role.foreman.rank()  // The lowest rank for an export that takes `Staff`.

  // This runs after every change, whichever mutation made it. If a rule is broken, nothing is
  // saved. Each `proved require` has `stet prove` show that no mutation breaks its rule.
  fn rules(before: State, after: State, edit tx: saved_state.Tx) {
    State { names, kitchens, cabinets, sets } = after
    is_foreman = tx.role == Role.foreman.rank()

    only_own_name = names.all_changes(before.names, (member_id, _, _) => member_id == tx.user_id)
    tx.guard_rule("only the foreman sets someone else's name", only_own_name or is_foreman)

    is_set_up_alike = kitchens.all_changes(before.kitchens, (_, _, _) => false)
      and cabinets.all_changes(before.cabinets, (_, _, _) => false)
      and sets.all_changes(before.sets, (_, _, _) => false)
    kept_setup = tx.keeps_rule("only the foreman sets up kitchens", is_foreman or is_set_up_alike)
    proved require kept_setup
  }
}
