// The finished specification, and the ways to send it.
import browser
import fields
import icons { Icon }
import extra/data_table
import widgets/toasts
import ../rules/finishing { Order }
import ../rules/packing
import ../rules/specification { Specification, Table }
import ../rules/wording
import ../state
import ./exploded_box { ExplodedBox }

pub view SpecificationSheet(order: Order) {
  live document = specification.write(order)

  <div
    id="sending"
    class="sending screen-only"
    role="group"
    aria-label="Send the finished request"
    tabindex="-1"
  >
    <button class="primary" on.click={Window.print()}>
      <Icon name={icons.printer}/>"Print or save as PDF"
    </button>
    <button on.click={copy_text(@document.as_text())}>
      <Icon name={icons.clipboard_copy}/>"Copy for an email"
    </button>
    <button on.click={download(@document)}><Icon name={icons.download}/>"Download CSV"</button>
    <button class="ghost" on.click={state.reopen()}><Icon name={icons.pencil}/>"Reopen"</button>
  </div>
  <article class="panel light" aria-label="Specification">
    <div class="summary">
      <div>
        <p class="kicker">"Request for quotation"</p>
        <h2>{@document.title}</h2>
        <dl>
          for fact in @document.facts key fact.label {
            <div><dt>{fact.label}</dt><dd>{fact.value}</dd></div>
          }
        </dl>
      </div>
      <ExplodedBox box={order.project.box} stack={packing.stack(order.project, order.jobs)}/>
    </div>
    for table in @document.tables key table.title { <TableSection content={table}/> }
    <section>
      <h3>"Notes"</h3>
      <ul>
        for i, note in @document.notes key i { <li>{note}</li> }
      </ul>
    </section>
  </article>
}

action copy_text(text: Text) {
  skip if running

  if await Clipboard.write(text) {
    toasts.show("Copied. Paste it into your email.", kind: :success)
  } else {
    toasts.show("This browser wouldn't copy it. Try the CSV or the PDF.", kind: :error)
  }
}

fn download(document: Specification) {
  Files.download(File([document.as_csv()], "{wording.file_stem(document.title)}-request.csv"))
}

data Row { position: Int }
Row is fields.Fields

// A document's table is never sorted or paged, so its rows are just their positions.
view TableSection(content: Table) {
  live rows = List.filled_by(content.rows.size, position => Row { position })
  live columns = List.filled_by(content.headings.size, column => {
    data_table.column(
      "{column}",
      content.headings[column],
      numeric: column >= content.first_number,
      cell_class: "wrap",
      has_data: false,
    )
  })

  live table = data_table.table(@rows, row => "{row.position}", @columns, data_table.Query {
    page_size: content.rows.size,
  })

  <section>
    <h3>{content.title}</h3>
    <data_table.Table table={@table} label={content.title}>
      view cell(row, field) {
        cells = content.rows.get(row.position) else return
        {cells[field.to_int() else panic("a column is named by its position")]}
      }
    </data_table.Table>
  </section>
}
