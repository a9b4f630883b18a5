// Every unpaid invoice, as a list.
import fields
import extra/data_table { column }
import ./customers { Expected }
import ./days { clear_date }
import ./ledger { Ledger, RowButtons }
import ./money { pounds }
import ./paying { PaidButton }
import ./state
import ./wording { amount_owed, capitalised, disputed_note }

data Row { owed: Expected }
Row is fields.Fields

pub view InvoicesTable() {
  live rows = state.plan.expected.map(owed => Row { owed })
  live columns = [
    column("owed.invoice.job", "Job", cell_class: "wrap"),
    column("owed.customer", "Customer", cell_class: "wrap"),
    column("owed.invoice.due", "Due"),
    column("owed.latest", "At the latest"),
    column("owed.invoice.amount", "Amount"),
    data_table.actions_column("Actions", width: 190),
  ]
  live table = data_table.table(
    @rows,
    row => "{row.owed.invoice.id}",
    @columns,
    default_sort: "owed.invoice.due",
  )

  <Ledger
    summary="{pounds(@rows.sum(row => row.owed.invoice.amount))} owed to you"
    add_label="Add an invoice"
    form={:invoice(none)}
  >
    <data_table.Table table={@table} label="Invoices" empty="Nobody owes you anything.">
      view cell(row, field) { <Cell expected={row.owed} field={field}/> }
    </data_table.Table>
    if @table.page_count > 1 { <data_table.Footer table={@table}/> }
  </Ledger>
}

view Cell(expected: Expected, field: Str) {
  invoice = expected.invoice

  match field {
    "owed.invoice.job" => <strong>{capitalised(invoice.job)}</strong>
    "owed.customer" => "{expected.customer}"
    "owed.invoice.due" => "{clear_date(invoice.due, state.today)}"
    "owed.latest" if invoice.is_disputed => "{disputed_note}"
    "owed.latest" => "{expected.latest.map(day => clear_date(day, state.today)) else "Not counted on"}"
    "owed.invoice.amount" => "{amount_owed(invoice)}"
    else => {
      <RowButtons name={invoice.job} form={:invoice(expected)}>
        <PaidButton name={invoice.job} on.paid={paying.receive(expected)}/>
      </RowButtons>
    }
  }
}
