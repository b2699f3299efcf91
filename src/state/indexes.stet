// What each table's rows can be found by, and which of those keys only one row may have.
part of state

pub data CabinetIndexes { kitchen: store.Index<Text>, code: store.Index<(Text, Text)> }

pub CabinetIndexes is store.Indexes<Text, Cabinet> {
  fn add_keys(edit self, _id: Text, cabinet: Cabinet) {
    @kitchen.add(cabinet.kitchen_id)
    @code.add_unique((cabinet.kitchen_id, unicode.name_key(cabinet.code)))
  }
}

pub data SetIndexes {
  kitchen: store.Index<Text>,
  cabinet: store.Index<Text>,
  part: store.Index<(Text, Int)>,
}

pub SetIndexes is store.Indexes<Text, GrainSet> {
  fn add_keys(edit self, _id: Text, set: GrainSet) {
    claim every key: (Text, Int) {
      @part.has(key) == ((old @part).has(key) or set.part_ids.any(id => id.as_key() == key))
    }

    claim every key: Text {
      @cabinet.has(key) == ((old @cabinet).has(key) or set.part_ids.any(id => id.cabinet_id == key))
    }

    @kitchen.add(set.kitchen_id)
    for id in set.part_ids {
      @cabinet.add(id.cabinet_id)
      @part.add_unique(id.as_key())  // The store refuses to put a front in a second set.
    }
  }
}

pub data EntryIndexes {
  owed_part: store.Index<(Text, Int)>,
  recut_part: store.Index<(Text, Int)>,
  cabinet: store.Index<Text>,
  status: store.Index<Text>,
  closed: store.Index<Moment>,
}

pub EntryIndexes is store.Indexes<Int, Entry> {
  fn add_keys(edit self, _number: Int, entry: Entry) {
    claim every key: (Text, Int) {
      @owed_part.has(key)
        == ((old @owed_part).has(key)
          or (entry.is_owed() and entry.part_ids.any(id => id.as_key() == key)))
    }

    claim every key: (Text, Int) {
      @recut_part.has(key)
        == ((old @recut_part).has(key)
          or (entry.recut is not none and entry.part_ids.any(id => id.as_key() == key)))
    }

    claim every key: Text {
      @cabinet.has(key)
        == ((old @cabinet).has(key) or entry.part_ids.any(id => id.cabinet_id == key))
    }

    claim every key: Text {
      @status.has(key) == ((old @status).has(key) or key == entry.status().name)
    }

    @status.add(entry.status().name)
    if entry.closed_at() is some(at) { @closed.add(at) }
    for id in entry.part_ids {
      @cabinet.add(id.cabinet_id)
      match entry.status() {
        :owed => @owed_part.add_unique(id.as_key())  // The store refuses to owe a part twice.
        :recut => @recut_part.add(id.as_key())
        :released => {}
      }
    }
  }
}
