// Starts the server on rows that an older release saved, and that this one would refuse to.
import io
import settings
import server/rules
import server/saved_state
import server/scenarios
import server/store
import ../../share/parts { PartId }
import ../entry { Report, Signature }
import ../main { scene_settings }
import ../state { Cabinet, Kitchen }
import ./rows { drawer_base }
import ./sample_shop { walnut }

// The twins share a name. An entry is the log's only one, and is for `old_side`.
pub type OldData = twin_kitchens | owed_entry | recut_entry | released_entry

pub const twin_ids: List<Text> = ["front", "rear"]
pub const old_side = PartId { cabinet_id: "b1", number: 4 }

pub fn play_on_old_data(old_data: OldData, scene: fn()) {
  scenarios.run(main_on_old_data, settings: scene_settings() + ["OLD_DATA={old_data.name}"], scene)
}

// Stands in for main. The data's folder is only empty at the first start.
fn main_on_old_data() -> u8 {
  old_data = OldData.from_name(Env.get("OLD_DATA") else "") else panic("no such data")
  {
    if io.list_names(settings.path("DATA") else panic("no folder")).is_empty() { save(old_data) }
  } catch _ {
    panic("the old data wasn't saved")
  }

  main.main()
}

// An entry as it was saved before parts could be corrected.
data OldEntry { part_ids: List<PartId>, reports: List<Report>, recut: Signature? = none }

// These tables have no rules.
type OldState {
  kitchens: store.Table<Text, Kitchen> = store.Table(),
  cabinets: store.Table<Text, Cabinet> = store.Table(),
  entries: store.Table<Int, OldEntry> = store.Table(),
}

OldState is store.Tables

OldState is saved_state.Stored {
  fn rules(_before: OldState, _after: OldState, edit _tx: saved_state.Tx) {}
}

fn save(old_data: OldData) {
  older = saved_state.Database<OldState>.new()
  with saved_state.Store = older.open() {
    older.change(rules.no_caller(), (db, _) => {
      if old_data is :twin_kitchens { add_twins(edit db) } else { add_entry(edit db, old_data) }
    })
  }
}

fn add_twins(edit db: OldState) {
  for id in twin_ids {
    db.kitchens.insert(id, Kitchen { name: "Alder Street", finish: walnut })
    db.cabinets.insert(id, Cabinet { ..drawer_base("B1"), kitchen_id: id })
  }
}

fn add_entry(edit db: OldState, old_data: OldData) {
  made = Signature { user_id: "gone", at: Moment.epoch() }
  var report = Report { part_id: old_side, cause: :wrong_size, note: "", made }
  if old_data is :released_entry { report.withdrawn = made }
  var saved = OldEntry { part_ids: [old_side], reports: [report] }
  if old_data is :recut_entry { saved.recut = made }

  db.kitchens.insert("elm", Kitchen { name: "Elm Road", finish: walnut })
  db.cabinets.insert("b1", drawer_base("B1"))
  db.entries.insert(1, saved)
}
