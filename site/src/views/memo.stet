// The draft as a sheet to read, print and sign.
import locale
import extra/data_table { Column }
import ../data/sample
import ../draft { Cell, Draft }
import ./tags { Sign }

// Any more wouldn't fit across a sheet of paper.
const options_per_table = 3

pub view Memo(draft: Draft, note: Str) {
  var today = locale.moment_date(Clock.now())

  task keep_the_date {
    loop {
      await sleep(1m)
      @today = locale.moment_date(Clock.now())
    }
  }

  <article class="memo">
    <p class="eyebrow">"Draft for clinical approval · {sample.name} storeroom · {@today}"</p>
    <h1>{draft.title}</h1>
    <p class="situation">{draft.situation}</p>
    if not note.is_blank() { <p class="note"><b>"From the buyer: "</b>{note.trim()}</p> }
    for table_number in 0..draft.options.size.ceil_div(options_per_table) {
      <Options draft={draft} first={table_number * options_per_table}/>
    }
    <Decision options={draft.options}/>
  </article>
}

// An option's column is named by its position among all the options.
fn columns_from(draft: Draft, first: Int) -> List<Column> {
  var columns: List<Column> = [
    data_table.column("label", "Option", sortable: false, cell_class: "wrap"),
  ]
  for i in first..min(first + options_per_table, draft.options.size) {
    columns.push(data_table.column("{i}", draft.options[i], cell_class: "wrap", has_data: false))
  }

  columns
}

view Options(draft: Draft, first: Int) {
  live columns = columns_from(draft, first)
  live table = data_table.table(draft.topics, topic => topic.label, @columns)

  <data_table.Table table={@table} label="Options side by side" class="options">
    view cell(topic, field) {
      if field.to_int() is some(column) {
        <Lines cell={topic.cells[column]}/>
      } else {
        <span class="topic"><b>{topic.label}</b><small>{topic.hint}</small></span>
      }
    }
  </data_table.Table>
}

view Lines(cell: Cell) {
  <ul class="lines">
    for i, line in cell.lines key i {
      if line.tone is some(tone) {
        <li class="tone-{tone.name}"><span class="sign"><Sign tone={tone}/></span>{line.text}</li>
      } else {
        <li>{line.text}</li>
      }
    }
  </ul>
}

view Decision(options: [Text]) {
  <div class="decision">
    <h2>"Decision"</h2>
    <p class="muted">"For clinical staff to fill in on the printed copy."</p>
    <ul class="boxes">
      for option in options { <li>"Approve {option}"</li> }
      <li>"Approve none of these"</li>
    </ul>
    <p class="signature"><span>"Name and role"</span><span>"Signature"</span><span>"Date"</span></p>
  </div>
}
