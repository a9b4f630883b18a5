// Every customer, with how they've paid.
import fields
import extra/data_table { column }
import ./customers { Customer }
import ./ledger { Ledger, RowButtons }
import ./money { Pence, pounds }
import ./state
import ./wording { habit }

data Row { customer: Customer, owes: Pence }
Row is fields.Fields

pub view CustomersTable() {
  live rows = state.books.customers.map(customer => Row {
    customer,
    owes: customer.invoices.sum(invoice => invoice.amount),
  })

  live columns = [
    column("customer.name", "Customer", cell_class: "wrap"),
    column("history", "Days late", cell_class: "wrap", has_data: false),
    column("habit", "Habit", cell_class: "wrap", has_data: false),
    column("owes", "Owes"),
    data_table.actions_column("Actions", width: 72),
  ]
  live table = data_table.table(@rows, row => "{row.customer.id}", @columns, default_sort: "-owes")

  <Ledger
    summary={@rows.size.with_noun("customer", "customers")}
    add_label="Add a customer"
    form={:customer(none)}
  >
    <data_table.Table table={@table} label="Customers" empty="You have no customers yet.">
      view cell(row, field) { <Cell row={row} field={field}/> }
    </data_table.Table>
    if @table.page_count > 1 { <data_table.Footer table={@table}/> }
  </Ledger>
}

view Cell(row: Row, field: Str) {
  customer = row.customer

  match field {
    "customer.name" => <strong>{customer.name}</strong>
    "history" if customer.history.is_empty() => "None yet"
    "history" => "{customer.history.map(late => "{late}").join(", ")}"
    "habit" => "{habit(customer, state.today)}"
    "owes" => "{pounds(row.owes)}"
    else => <RowButtons name={customer.name} form={:customer(customer)}/>
  }
}
