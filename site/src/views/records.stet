// Every pair that could meet on a ward, in a grid for each two kinds that join.
import fields
import extra/data_table { Column }
import widgets/tabs
import ../desk
import ../rules/fits { Pair }
import ../rules/hospital { Item }
import ../rules/kinds { Family, Kind, attaches_to }
import ../tone { tone_of_fit }
import ./fit_dialog
import ./pictogram { Pictogram }
import ./tags { Sign }

data Row { position: Int, name: Text }
pub Row is fields.Fields

pub view Records() {
  var family = desk.missing.kind.family

  <hgroup>
    <h1>"Fit records"</h1>
    <p>
      "A pair is unknown until someone records it. Choose one to see its source, or to add a bench check."
      <span class="narrow-only">" Each grid scrolls sideways."</span>
    </p>
  </hgroup>
  <tabs.Tabs
    id="families"
    aria-label="Families"
    items={Family.all}
    selected={@family}
    on.select={@family = value}
  >
    view label(choice) { {choice.label} }
  </tabs.Tabs>
  <tabs.Panel id="families" class="grids">
    for kind in Kind.all if kind.family == @family {
      if attaches_to(kind) is some(base) { <Grid down={base} across={kind}/> }
    }
  </tabs.Panel>
}

// An item's column is named by its code.
fn columns_for(down: Kind, across: [Item]) -> List<Column> {
  [data_table.column("name", down.label, sortable: false, cell_class: "wrap")]
    + across.map(item => data_table.column(item.code, item.name, has_data: false))
}

view Grid(down: Kind, across: Kind) {
  live items = desk.hospital.items_of(down)
  live rows = List.filled_by(@items.size, i => Row { position: i, name: @items[i].name })
  live columns = columns_for(down, desk.hospital.items_of(across))
  live table = data_table.table(@rows, row => row.name, @columns)
  live title = "{down.label} and {across.noun}"

  <div class="fit-grid card" style.flex-basis="{@columns.size * 6 + 8}rem">
    <h2><Pictogram kind={down}/><Pictogram kind={across}/>{@title}</h2>
    <data_table.Table table={@table} label={@title} cards={false} class="pin-first">
      view cell(row, field) {
        if desk.hospital.item(field) is some(other) {
          <FitButton first={@items[row.position]} second={other}/>
        } else {
          {row.name}
        }
      }
    </data_table.Table>
  </div>
}

view FitButton(first: Item, second: Item) {
  fit = desk.hospital.fit(first, second)
  is_checked = desk.hospital.has_check(Pair { first: first.code, second: second.code })

  <button
    class="fit tone-{tone_of_fit(fit).name}"
    aria-label="{first.name} with {second.name}: {fit.label}"
    on.click={fit_dialog.open(first, second)}
  >
    <span><Sign tone={tone_of_fit(fit)}/>{fit.label}</span>
    if is_checked { <small>"bench check"</small> }
  </button>
}
