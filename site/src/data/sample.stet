// The made-up hospital. Its files are read as the page is built, so a mistake in one stops the
// build.
import csv
import ../rules/fits { Pair, Record }
import ../rules/hospital { Hospital, Item, Usd, Ward }
import ../rules/kinds { Kind, Property }
import ../rules/packing { Packing, Positive, Unit }

const catalog_csv: Str = embed "catalog.csv"
const wards_csv: Str = embed "wards.csv"
const fits_csv: Str = embed "fits.csv"

pub const name = "Larkfield General"

pub const larkfield = Hospital {
  items: read_items(catalog_csv),
  wards: read_wards(wards_csv),
  catalog_records: read_records(fits_csv),
}

data ItemRow {
  code: Text,
  name: Text,
  kind: Kind,
  pieces_per_box: Positive,
  boxes_per_case: Positive,
  sold_by: Unit,
  pack_price: Usd,
  shelf_pieces: Size,
  supplier_packs: Size,
  delivery_days: Size,
  properties: Text,
}

ItemRow is csv.Csv

fn read_items(text: Str) -> List<Item> {
  rows = csv.decode<ItemRow>(text, ',') catch problem { panic("catalog.csv: {problem}") }
  rows.map(row => Item {
    code: row.code,
    name: row.name,
    kind: row.kind,
    properties: read_properties(row.properties),
    packing: Packing {
      pieces_per_box: row.pieces_per_box,
      boxes_per_case: row.boxes_per_case,
      sold_by: row.sold_by,
    },
    pack_price: row.pack_price,
    shelf_pieces: row.shelf_pieces,
    supplier_packs: row.supplier_packs,
    delivery_days: row.delivery_days,
  })
}

// Reads a cell such as "latex=None;length=230 cm".
fn read_properties(cell: Str) -> Map<Property, Text> {
  var properties = Map<Property, Text>()
  for part in cell.split(';') {
    (word, some(value)) = part.cut('=') else panic("a property has no value")
    property = Property.from_name(word) else panic("a property's name is misspelled")
    properties[property] = value
  }

  properties
}

// The file has a row for each item, and after the item's code, a column for each ward.
fn read_wards(text: Str) -> List<Ward> {
  rows = csv.rows(text, ',') catch problem { panic("wards.csv: {problem}") }
  var wards = rows[0][1..].map(heading => Ward { name: heading, uses: Map() })
  for row in rows[1..] {
    for column, cell in row[1..] {
      if cell.is_empty() { continue }
      wards[column].uses[row[0]] = cell.to_int() else panic("a ward's use isn't a number")
    }
  }

  wards
}

// `fits` and `does_not_fit` hold codes with spaces between them.
data FitRow { code: Text, fits: Text, does_not_fit: Text, source: Text }
FitRow is csv.Csv

fn read_records(text: Str) -> List<Record> {
  rows = csv.decode<FitRow>(text, ',') catch problem { panic("fits.csv: {problem}") }
  rows.flat_map(row => row.records(row.fits, true) + row.records(row.does_not_fit, false))
}

fn FitRow.records(self, codes: Str, does_fit: Bool) -> List<Record> {
  codes.words()
    .list()
    .map(other => Record { pair: Pair { first: @code, second: other }, does_fit, source: @source })
}
