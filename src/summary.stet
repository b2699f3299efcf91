// The sawyer's summary of the entries that are owed.
import ../share/materials { Stock }
import ./entry_view { EntryView }

pub data StockGroup { key stock: Stock, entries: List<EntryView> }

pub data WaitingCabinet { key id: Text, code: Text, kitchen: Text, part_count: Int, since: Moment }

// The groups go by material, and then from thick to thin.
pub fn by_stock(owed: [EntryView]) -> List<StockGroup> {
  // Nothing that's owed is left off the summary or listed twice, and each group is one kind of
  // sheet.
  claim every entry in owed {
    any group in result { group.stock == entry.stock }
  }

  claim every group in result {
    group.entries == owed.filter(entry => entry.stock == group.stock)
  }

  claim every i in 0..result.size {
    every j in 0..i { result[i].stock != result[j].stock }
  }

  var stocks = Set.of(owed.map(entry => entry.stock)).keys()
  stocks.sort_by(stock => (Int(stock.material), -stock.thickness))
  stocks.map(stock => StockGroup { stock, entries: owed.filter(entry => entry.stock == stock) })
}

// The entries come oldest first, so the cabinet that has waited longest is first too.
pub fn waiting_cabinets(owed: [EntryView]) -> List<WaitingCabinet> {
  var cabinets = Map<Text, WaitingCabinet>()
  for entry in owed {
    for part in entry.parts {
      id = part.id.cabinet_id
      first_seen = WaitingCabinet {
        id,
        code: part.cabinet_code,
        kitchen: entry.kitchen,
        part_count: 0,
        since: entry.opened_at,
      }

      cabinets.get_or_insert(id, first_seen).part_count += 1
    }
  }

  cabinets.values()
}
