// The whole catalog, with what's on the shelf and what the suppliers have.
import fields
import extra/data_table { DataTable }
import widgets/dialog
import ../desk
import ../rules/hospital { Hospital, Item }
import ../wording
import ./pictogram { Pictogram }

// The quantities are in pieces, so that their columns sort by size.
data Row {
  position: Int,
  code: Text,
  name: Text,
  properties: Text,
  kind: Text,
  use: Int?,
  shelf: Int,
  days_left: Int?,
  supplier: Int,
}

pub Row is fields.Fields

fn row_at(hospital: Hospital, position: Int) -> Row {
  item = hospital.items[position]
  use = hospital.use_of(item)
  Row {
    position,
    code: item.code,
    name: item.name,
    properties: wording.values(item, hospital.properties_of(item.kind)),
    kind: item.kind.label,
    use: if use > 0 { use } else { none },
    shelf: item.shelf_pieces,
    days_left: hospital.days_on_shelf(item),
    supplier: item.supplier_packs * item.packing.pack_size(),
  }
}

pub view Catalog() {
  live columns = [
    data_table.column("name", "Item", cell_class: "wrap", also_shows: ["code", "properties"]),
    data_table.column("kind", "Kind", filter: true),
    data_table.column("use", "Wards use"),
    data_table.column("shelf", "On the shelf"),
    data_table.column("days_left", "Days left"),
    data_table.column("supplier", "Supplier has"),
  ]
  live rows = List.filled_by(desk.hospital.items.size, i => row_at(desk.hospital, i))
  live table = data_table.table(@rows, row => row.code, @columns)

  <header>
    <hgroup><h1>"Catalog"</h1><p>"Choose any item to find its stand-ins."</p></hgroup>
    <button on.click={start_over()}>"Start over"</button>
  </header>
  <div class="card">
    <DataTable table={@table} label="Catalog">
      view cell(row, field) {
        item = desk.hospital.items[row.position]
        match field {
          "name" => <Name item={item} properties={row.properties}/>
          "use" => if row.use is some(use) { {wording.usage(item, use)} }
          "shelf" => <Shelf item={item}/>
          "supplier" => <Supplier item={item}/>
          else => "{@table.cell_text(row, field)}"
        }
      }
    </DataTable>
  </div>
}

view Name(item: Item, properties: Str) {
  <span class="item">
    <Pictogram kind={item.kind}/>
    <span class="two-lines">
      <span>
        <a class="row-link" href="?item={item.code}">{item.name}</a>" "
        <span class="code">{item.code}</span>
      </span>
      <small>{properties}</small>
    </span>
  </span>
}

view Shelf(item: Item) {
  <span class="two-lines">
    <span>{item.shelf_pieces.with_commas()}</span>
    if item.shelf_pieces > 0 {
      <small>{item.packing.to_count(item.shelf_pieces).describe()}</small>
    }
  </span>
}

view Supplier(item: Item) {
  unit = item.packing.sold_by

  if item.supplier_packs == 0 {
    <span class="badge danger">"Out of stock"</span>
    return
  }
  <span class="two-lines">
    <span>
      {unit.describe(item.supplier_packs)}
      if unit != :piece { " of {item.packing.pack_size().with_commas()}" }
    </span>
    <small>
      "{wording.money(item.pack_price)} a {unit.name}, in {wording.days(item.delivery_days)}"
    </small>
  </span>
}

action start_over() {
  skip if running

  detail =
    "This erases the bench checks, shelf counts, notes and choices that this browser has saved."
  if await dialog.confirm("Start over?", detail: detail, accept: "Erase", is_destructive: true) {
    desk.start_over()
  }
}
