// The numbered list of a cabinet's parts that goes with its drawing.
import fields
import extra/data_table
import ../../src/kitchens { Condition, PartView }

data KeyRow {
  number: Int,
  name: Text,
  size: Text,
  stock: Text,
  condition: Condition,
  times_recut: Int,
}

KeyRow is fields.Fields

fn key_row(shown: PartView) -> KeyRow {
  PartView { id, part, condition, times_recut, .. } = shown
  KeyRow {
    number: id.number,
    name: part.name,
    size: part.size.label(),
    stock: part.stock.label(),
    condition,
    times_recut,
  }
}

pub view PartsKey(shown: [PartView], chosen: Int?, on.choose: Int) {
  live columns = [
    data_table.column("number", "No.", sortable: false),
    data_table.column("name", "Part", sortable: false, cell_class: "card-top"),
    data_table.column("size", "Cut size", sortable: false),
    data_table.column("stock", "Material", sortable: false),
    data_table.column("condition", "State", sortable: false, cell_class: "card-top"),
  ]
  live one_page = data_table.Query { page_size: shown.size }
  live table = data_table.table(shown.map(key_row), row => "{row.number}", @columns, @one_page)

  <data_table.Table table={@table} label="Key to the parts" class="parts-key in-pane">
    view cell(row, field) {
      match field {
        "name" => <button
          class="plain row-link"
          aria-current={if chosen == row.number { "true" }}
          on.click={on.choose(row.number)}
        >
          {row.name}
        </button>
        "condition" => <ConditionBadge condition={row.condition} times_recut={row.times_recut}/>
        else => "{@table.cell_text(row, field)}"
      }
    }
  </data_table.Table>
}

pub view ConditionBadge(condition: Condition, times_recut: Int = 0) {
  match condition {
    :spoiled => <span class="badge danger">"Spoiled"</span>
    :called_back => <span class="badge warning">"Called back"</span>
    :sound if times_recut == 1 => <span class="badge success">"Recut"</span>
    :sound if times_recut > 1 => <span class="badge success">"Recut {times_recut} times"</span>
    :sound => {}
  }
}
