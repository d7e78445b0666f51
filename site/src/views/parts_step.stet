// The parts list, with what each player count needs beside what's ordered.
import fields
import extra/data_table
import ../rules/need { Players }
import ../rules/parts { Part }
import ../rules/wording
import ../state
import ./need_bars { NeedBars }
import ./piece { Swatch }

// The figures that the table can be sorted by.
data Row { id: Int, name: Text, listed: Int?, ordered: Int }
Row is fields.Fields

pub view PartsStep() {
  live players = state.project.players
  live rows = state.project.parts.map(part => Row {
    id: part.id,
    name: part.title(),
    listed: part.listed,
    ordered: part.ordered(@players),
  })

  live columns = [
    data_table.column("name", "Part", cell_class: "wrap"),
    data_table.column("need", "The rules need", cell_class: "need-cell", has_data: false),
    data_table.column("listed", "Your list"),
    data_table.column("ordered", "Order"),
  ]
  live table = data_table.table(@rows, row => "{row.id}", @columns, query: data_table.Query {
    page_size: 1000,
  })

  <section class="panel">
    <header>
      <hgroup>
        <h2>"Parts"</h2>
        <p>"Each order covers the player count that needs the most."</p>
      </hgroup>
    </header>
    <data_table.Table
      table={@table}
      label="Parts"
      class="parts-table"
      empty="There are no parts yet."
    >
      view cell(row, field) {
        part = state.project.part(row.id) else return
        match field {
          "name" => <PartName part={part}/>
          "need" => <NeedBars part={part} players={@players}/>
          "listed" => <Listed part={part} players={@players}/>
          else => <strong class="ordered">{row.ordered.with_commas()}</strong>
        }
      }
    </data_table.Table>
  </section>
}

view PartName(part: Part) {
  <div class="part-name">
    <Swatch part={part}/>
    <div>
      <strong>{part.title()}</strong>
      <small>{wording.dimensions(part.design)}</small>
    </div>
  </div>
}

view Listed(part: Part, players: Players) {
  <div class="listed">
    if part.listed is some(listed) {
      surplus = listed - part.need.peak(players)
      <span>{listed.with_commas()}</span>
      if surplus < 0 {
        <small class="danger">"{(-surplus).with_commas()} short"</small>
      }
      if surplus > 0 { <small>"{surplus.with_commas()} spare"</small> }
    } else {
      <small>"Not listed"</small>
    }
  </div>
}
