// What people do and read in a scene, by calling the server with no page. A helper whose name ends
// in "ing" only makes the call, which a client can then send or race.
import calls { Edit, Seen }
import tasks
import server/scenarios { Call, TestClient }
import ../../share/causes { Cause }
import ../../share/materials { Material }
import ../../share/measures { Measures, Thickness }
import ../../share/parts { Cut, PartId }
import ../corrections
import ../extras { ExtraName }
import ../fronts { Sheet }
import ../kitchens { CabinetPlate }
import ../log
import ../reports { Piece, Receipt }
import ../saw { Mark }
import ../setup { KitchenName, Naming }
import ./sample_shop { oak_filler }

// ## Reading

pub fn plate_of(reader: TestClient, cabinet_id: Str) -> CabinetPlate {
  reader.send(Server.kitchens.cabinet(cabinet_id))
}

// The sizes and the sheet that an entry shows.
pub fn cuts_in(reader: TestClient, number: Int) -> List<Cut> {
  entry = reader.send(Server.log.one(number))
  entry.parts.map(part => Cut { size: part.size, stock: entry.stock })
}

// ## Reporting and recutting

// The call that reports a part that has been recut this many times.
pub fn reporting(
  part_id: PartId,
  cause: Cause = :chipped,
  note: Str = "",
  times_recut: Int = 0,
) -> calls.ExportCall<Receipt> {
  Server.reports.add(Seen.of(Piece { part_id, times_recut }), cause, note)
}

pub fn spoil(
  hand: TestClient,
  part_id: PartId,
  cause: Cause = :chipped,
  note: Str = "",
  times_recut: Int = 0,
) -> Receipt {
  hand.send(reporting(part_id, cause, note, times_recut))
}

// The call that marks these entries as they are now, after a question that listed these reports.
pub fn marking(reader: TestClient, numbers: [Int], shown: [Int] = []) -> calls.ExportCall<()> {
  Server.saw.mark_recut(numbers.map(number => Mark {
    number,
    shown,
    cuts: cuts_in(reader, number),
  }))
}

// The two refusals of a mark that the sawyer can put right.
pub fn new_report_in(number: Int) -> Text {
  "Entry {number} has a new report, so nothing was marked. Read it, and mark again."
}

pub fn corrected_in(number: Int) -> Text {
  "Entry {number} has been corrected, so nothing was marked. Check its sizes, and mark again."
}

// ## The foreman's changes

// Corrects a part that has been corrected this many times.
pub fn correct(foreman: TestClient, id: PartId, entered: Measures, times: Int = 0) {
  _ = foreman.send(Server.corrections.add(id, times, entered))
}

// Changes the fronts from a form that's just been opened.
pub fn change_to(
  foreman: TestClient,
  cabinet_id: Str,
  material: Material,
  thickness: Thickness? = none,
) -> Bool {
  seen = plate_of(foreman, cabinet_id).corrections.size
  foreman.send(Server.fronts.change(cabinet_id, seen, Sheet { material, thickness }))
}

pub fn add_extra(
  foreman: TestClient,
  cabinet_id: Str,
  name: Str,
  entered: Measures = oak_filler,
  is_sprayed: Bool = true,
) -> PartId {
  valid = ExtraName.of(name) else panic("not a name")
  PartId {
    cabinet_id,
    number: foreman.send(Server.extras.add(cabinet_id, valid, entered, is_sprayed)),
  }
}

pub fn renaming(id: Str, was: KitchenName, name: KitchenName) -> calls.ExportCall<Naming> {
  Server.setup.rename_kitchen(id, Edit.of(Naming { name: was }, Naming { name }))
}

pub fn rename(foreman: TestClient, id: Str, name: KitchenName) {
  was = foreman.send(Server.kitchens.one(id)).name
  _ = foreman.send(renaming(id, was, name))
}

// ## At the same moment

// Sends these calls at once, and returns each one's status. The test runs many times, with the
// server's tasks in a different order each time.
pub fn race(racing: [Call]) -> List<Int> {
  simulate(only: [], () => tasks.map_index(racing.size, i => racing[i].send().status()))
}
