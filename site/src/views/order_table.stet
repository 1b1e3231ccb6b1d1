// What to order for one switch, with the working shown.
import fields
import extra/data_table { Column }
import ../rules/hospital { Item }
import ../rules/orders { OrderLine }
import ../wording

data Row {
  code: Text,
  name: Text,
  needed: Text,
  shelf: Text,
  order: Text,
  cost: Text,
  notes: Notes,
}

data Notes { name: Text, needed: Text, order: Text }

pub Row is fields.Fields

pub view OrderTable(order: [OrderLine], missing: Item) {
  live columns = [
    data_table.column("name", "Item", sortable: false),
    figures("needed", "Pieces needed"),
    figures("shelf", "On the shelf"),
    figures("order", "Order"),
    figures("cost", "Cost"),
  ]
  live table =
    data_table.table(order.map(line => row_for(line, missing)), row => row.code, @columns)

  <data_table.Table table={@table} label="Order" class="order">
    view cell(row, field) {
      <span class="two-lines">
        <span class.strong={field is "name" | "order"}>{@table.cell_text(row, field)}</span>
        match field {
          "name" => <small>{row.notes.name}</small>
          "needed" => <small class="need">{row.notes.needed}</small>
          "order" => <small>{row.notes.order}</small>
          else => {}
        }
      </span>
    }
  </data_table.Table>
}

fn figures(field: Str, label: Str) -> Column {
  data_table.column(field, label, sortable: false, numeric: true)
}

fn row_for(line: OrderLine, missing: Item) -> Row {
  item = line.item
  less = if line.taken_off == 0 {
    ""
  } else {
    ", less {line.taken_off.with_commas()} of {missing.name}"
  }

  Row {
    code: item.code,
    name: item.name,
    needed: line.pieces_needed.with_commas(),
    shelf: item.shelf_pieces.with_commas(),
    order: item.packing.sold_by.describe(line.packs),
    cost: wording.money(line.cost()),
    notes: Notes {
      name: item.packing.describe(),
      needed: wording.usage(item, line.demand) + less,
      order: line.pieces_ordered().with_noun("piece", "pieces"),
    },
  }
}
