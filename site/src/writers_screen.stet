// Everyone who has offered to write in an exchange, with how busy they are.
import fields
import extra/data_table { DataTable }
import ../../share/topic { Topic }
import ../../src/desk
import ../../src/exchanges
import ../../src/rescue { Writer }
import ./exchange_layout { ExchangeLayout }
import ./parts { topic_names }

data Row {
  id: Text,
  name: Text,
  has_request: Bool,
  topics: Text,
  unfinished: Int,
  delivered: Int,
  dropped: Int,
}

Row is fields.Fields

fn row_of(writer: Writer, topics: [Topic]) -> Row {
  Writer { id, name, has_request, willing, unfinished, delivered, dropped } = writer
  ticked = topic_names(topics, willing).join(", ")
  Row { id, name, has_request, topics: ticked, unfinished, delivered, dropped }
}

view AllWriters(id: Text) at "/exchanges/{id}/writers" in ExchangeLayout {
  live exchange = await Server.exchanges.one(id)
  live survey = await Server.desk.survey(id)
  live columns = [
    data_table.column("name", "Writer"),
    data_table.column("topics", "Willing to write", sortable: false, cell_class: "wrap"),
    data_table.column("unfinished", "Unfinished"),
    data_table.column("delivered", "Delivered"),
    data_table.column("dropped", "Dropped"),
  ]
  live rows = @survey.writers.map(it => row_of(it, @exchange.topics))
  live table = data_table.table(@rows, row => row.id, @columns)

  <DataTable table={@table} label="Writers" empty="Nobody has offered to write yet.">
    view cell(row, field) {
      if field == "name" {
        <span class="name">{row.name}</span>
        if not row.has_request { " " <span class="badge reserve">"In reserve"</span> }
      } else {
        "{@table.cell_text(row, field)}"
      }
    }
  </DataTable>
  <p class="muted">
    "An assignment counts as dropped if its writer handed it back or was replaced, or if its story was sent back."
  </p>
}
