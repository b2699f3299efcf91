// The sawyer's summary of the entries that are owed.
import ../share/materials { Stock }
import ./entry_view { EntryView }

pub data StockGroup { key stock: Stock, entries: List<EntryView> }

pub data WaitingCabinet { key id: Text, code: Text, kitchen: Text, part_count: Int, since: Moment }

// The groups go by material, and then from thick to thin.
pub fn by_stock(owed: [EntryView]) -> List<StockGroup> {
  // Nothing that's owed is left off the summary or listed twice, and each group is one kind of
  // sheet.
  claim every entry in owed {
    any group in result { group.stock == entry.stock }
  }

  claim every group in result {
    group.entries == owed.filter(entry => entry.stock == group.stock)
  }

  claim every i in 0..result.size {
    every j in 0..i { result[i].stock != result[j].stock }
  }

  var stocks = Set.of(owed.map(entry => entry.stock)).keys()
  stocks.sort_by(stock => (Int(stock.material), -stock.thickness))
  stocks.map(stock => StockGroup { stock, entries: owed.filter(entry => entry.stock == stock) })
}

// The entries come oldest first, so the cabinet that has waited longest is first too.
pub fn waiting_cabinets(owed: [EntryView]) -> List<WaitingCabinet> {
  // A cabinet is listed once if it has a part on these entries, with how many it has.
  claim every entry in owed {
    every part in entry.parts {
      any cabinet in result { cabinet.id == part.id.cabinet_id }
    }
  }

  claim every cabinet in result {
    any entry in owed {
      any part in entry.parts { part.id.cabinet_id == cabinet.id }
    }
  }

  claim every cabinet in result { cabinet.part_count == count_in(owed, cabinet.id) }
  claim every i in 0..result.size {
    every j in 0..i { result[i].id != result[j].id }
  }

  var cabinets = Map<Text, WaitingCabinet>()
  for done, entry in owed {
    invariant every key, cabinet in cabinets { cabinet.id == key and cabinet.part_count > 0 }
    invariant every key: Text {
      (cabinets.get(key)?.part_count else 0) == count_in(owed[..done], key)
    }

    for at, part in entry.parts {
      invariant every key: Text {
        (cabinets.get(key)?.part_count else 0)
          == count_in(owed[..done], key) + entry.parts[..at].count(it => it.id.cabinet_id == key)
      }

      id = part.id.cabinet_id
      first_seen = WaitingCabinet {
        id,
        code: part.cabinet_code,
        kitchen: entry.kitchen,
        part_count: 0,
        since: entry.opened_at,
      }

      cabinets.get_or_insert(id, first_seen).part_count += 1
    }
  }

  prove every key: Text {
    (count_in(owed, key) > 0) == any entry in owed {
      any part in entry.parts { part.id.cabinet_id == key }
    }
  }

  cabinets.values()
}

spec fn count_in(owed: [EntryView], cabinet_id: Str) -> Int {
  owed.sum(entry => entry.parts.count(part => part.id.cabinet_id == cabinet_id))
}
