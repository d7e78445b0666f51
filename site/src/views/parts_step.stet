// The parts list, with what each player count needs beside what's ordered.
import fields
import icons { Icon }
import extra/data_table
import ../rules/need { Need }
import ../rules/parts { Bits, Board, Deck, Part, Tokens }
import ../rules/sets { Lineup }
import ../rules/wording
import ../state
import ./need_bars { NeedBars }
import ./piece { Swatch }

// The figures that the table can be sorted by.
data Row { id: Int, name: Text, listed: Int?, ordered: Int }
Row is fields.Fields

pub view PartsStep() {
  var query = data_table.Query { page_size: 50 }
  live lineup = state.project.lineup()
  live rows = state.project.parts.map(part => Row {
    id: part.id,
    name: part.title(),
    listed: part.listed,
    ordered: part.ordered(@lineup),
  })

  live columns = [
    data_table.column("name", "Part", cell_class: "wrap"),
    data_table.column("need", "The rules need", cell_class: "need-cell", has_data: false),
    data_table.column("listed", "Your list"),
    data_table.column("ordered", "Order"),
  ]
  live table =
    data_table.table(@rows, row => "{row.id}", @columns, @query, on.query: @query = value)

  <section id="parts" class="panel" tabindex="-1">
    <header>
      <hgroup>
        <h2>"Parts"</h2>
        <p>"Each order covers the player count that needs the most. Choose a part to change it."</p>
      </hgroup>
      <AddButtons/>
    </header>
    <data_table.Table
      table={@table}
      label="Parts"
      class="parts-table"
      empty="There are no parts yet. Add a deck, tokens, a board, or bits such as meeples and dice."
    >
      view cell(row, field) {
        part = state.project.part(row.id) else return
        match field {
          "name" => <PartName part={part}/>
          "need" => <NeedBars part={part} players={@lineup.players}/>
          "listed" => <Listed part={part} lineup={@lineup}/>
          else => <Ordered part={part} lineup={@lineup}/>
        }
      }
    </data_table.Table>
    if @table.page_count > 1 { <data_table.Footer table={@table}/> }
  </section>
}

view AddButtons() {
  <div class="add-buttons">
    <button aria-label="Add a deck" on.click={state.add_part(:deck(Deck {}), Need { shared: 54 })}>
      <Icon name={icons.plus}/>"Deck"
    </button>
    <button
      aria-label="Add tokens"
      on.click={state.add_part(:tokens(Tokens {}), Need { per_player: 5 })}
    >
      <Icon name={icons.plus}/>"Tokens"
    </button>
    <button
      aria-label="Add a board"
      on.click={state.add_part(:board(Board {}), Need { shared: 1 })}
    >
      <Icon name={icons.plus}/>"Board"
    </button>
    <button aria-label="Add bits" on.click={state.add_part(:bits(Bits {}), Need { per_player: 1 })}>
      <Icon name={icons.plus}/>"Bits"
    </button>
  </div>
}

view PartName(part: Part) {
  <div class="part-name">
    <Swatch part={part}/>
    <div>
      <button
        class="plain row-link"
        aria-label="Edit {part.title()}"
        on.click={state.open_editor(part.id)}
      >
        {part.title()}
      </button>
      <small>{wording.dimensions(part.design)}</small>
    </div>
  </div>
}

view Listed(part: Part, lineup: Lineup) {
  <div class="listed">
    if part.listed is some(listed) {
      (short, spares) = (part.needed(lineup) - listed, part.spares(lineup))
      <span>{listed.with_commas()}</span>
      if short > 0 {
        <small class="danger">"{short.with_commas()} short"</small>
      }
      if spares > 0 { <small>"{spares.with_commas()} spare"</small> }
    } else {
      <small>"Not listed"</small>
    }
  </div>
}

view Ordered(part: Part, lineup: Lineup) {
  <div class="order">
    <strong class="ordered">{part.ordered(lineup).with_commas()}</strong>
    if part.split(lineup) is some(split) { <small class="colors">{wording.split(split)}</small> }
  </div>
}
