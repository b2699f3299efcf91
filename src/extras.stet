// How the foreman adds the parts that no design has, such as end panels, fillers and toe kicks.
import calls
import unicode
import server/backend { Tx }
import ../share/measures { Measures }
import ../share/parts { Block, Part, PartId }
import ./access
import ./roles { Role }
import ./sound
import ./state { Cabinet, State }

pub type ExtraName = Text
  where not unicode.trim(it).is_empty() and it.char_count() <= 40,
    "Enter a name of up to 40 characters."

const max_extras = 20

// An extra has no place in the carcass, and each is drawn as this panel, whatever its size.
const loose_panel = Block { x: 0, y: 0, z: 0, width: 300, height: 300, depth: 19 }

// Returns the new part's number.
export mutation add(
  edit db: State,
  edit tx: Tx,
  cabinet_id: Text,
  name: ExtraName,
  entered: Measures,
  is_sprayed: Bool,
) -> Int {
  // It's saved as it was entered, under a number that the cabinet has never used.
  claim if succeeds {
    (old db).cabinets.row(cabinet_id) is some(was)
      and result == was.parts.size + 1
      and db.cabinets.row(cabinet_id)?.parts.last() is some(added)
      and db.cabinets.row(cabinet_id)?.parts.size == result
      and added.name == name
      and added.cut() == entered.cut()
      and added.is_extra()
      and added.is_front() == is_sprayed
  }

  claim if succeeds {
    every other: PartId {
      (other.cabinet_id == cabinet_id and other.number == result)
        or db.part(other) == (old db).part(other)
    }
  }

  claim if succeeds and sound.is_sound(old db) { sound.is_sound(db) }

  access.permit(tx.role, :set_up_kitchens)
  var cabinet = access.cabinet(db, cabinet_id)
  check_room_for(cabinet, name)
  cut = entered.cut()
  cabinet.parts.push(Part {
    name,
    kind: if is_sprayed { :sprayed_extra } else { :extra },
    block: loose_panel,
    stock: cut.stock,
    size: cut.size,
  })

  number = cabinet.parts.size
  db.cabinets.put(cabinet_id, cabinet)
  number
}

fn check_room_for(cabinet: Cabinet, name: Str) {
  present = cabinet.numbered_parts()
  if present.count(((_, part)) => part.is_extra()) >= max_extras {
    fail calls.invalid("A cabinet holds {max_extras} extra parts.")
  }

  key = unicode.name_key(name)
  if present.any(((_, part)) => unicode.name_key(part.name) == key) {
    fail calls.invalid("This cabinet already has a part of this name.", field: "name")
  }
}

// A number never comes to mean another part, so it says which one the foreman meant.
export mutation remove(edit db: State, edit tx: Tx, id: PartId) {
  claim succeeds
    == (tx.role == Role.foreman.rank()
      and (old db).part(id)?.is_extra() == true
      and (every _, entry in (old db).entries.contents() { not entry.part_ids.has(id) })
      and every _, set in (old db).sets.contents() { not set.part_ids.has(id) })

  claim if succeeds { db.part(id) is none }
  claim every other: PartId { other == id or db.part(other) == (old db).part(other) }
  claim if succeeds and sound.is_sound(old db) { sound.is_sound(db) }

  access.permit(tx.role, :set_up_kitchens)
  var cabinet = access.cabinet(db, id.cabinet_id)
  if not access.part(db, id).is_extra() {
    fail calls.invalid("{access.part_label(db, id)} isn't an extra, so it can't be removed.")
  }

  if db.is_in_an_entry(id) {
    fail calls.invalid("{access.part_label(db, id)} is in the log, so it has to be kept.")
  }

  if db.set_of(id) is not none {
    fail calls.invalid("{access.part_label(db, id)} is in a grain-matched set. Undo the set first.")
  }

  cabinet.removed.push(id.number)
  db.cabinets.put(id.cabinet_id, cabinet)
}
