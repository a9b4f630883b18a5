// Every unpaid bill, as a list.
import fields
import extra/data_table { column }
import ./bills { Bill }
import ./days { Day, last_planned, short_date }
import ./ledger { Ledger, RowButtons }
import ./marks { StatusLabel, status_of }
import ./money { pounds }
import ./paying { PaidButton }
import ./state
import ./verdicts { verdict }
import ./wording { capitalised, timing }

data Row { bill: Bill, day: Day }
Row is fields.Fields

pub view BillsTable() {
  live rows = state.books.bills.map(bill => Row { bill, day: bill.day(state.today) })
  live columns = [
    column("bill.name", "Bill", cell_class: "wrap"),
    column("bill.kind", "Kind", cell_class: "wide-only"),
    column("day", "To be paid"),
    column("bill.amount", "Amount"),
    column("status", "Outlook", has_data: false),
    data_table.actions_column("Actions", width: 190),
  ]
  live table = data_table.table(@rows, row => "{row.bill.id}", @columns, default_sort: "day")

  <Ledger
    summary="{pounds(@rows.sum(row => row.bill.amount))} to pay"
    add_label="Add a bill"
    form={:new_bill}
  >
    <data_table.Table table={@table} label="Bills" empty="There are no bills to pay.">
      view cell(row, field) { <Cell row={row} field={field}/> }
    </data_table.Table>
    if @table.page_count > 1 { <data_table.Footer table={@table}/> }
  </Ledger>
}

view Cell(row: Row, field: Str) {
  bill = row.bill

  match field {
    "bill.name" => <strong>{capitalised(bill.name)}</strong>
    "bill.kind" => "{bill.kind.label}{if bill.series is none { "" } else { ", repeats" }}"
    "day" => "{timing(bill, state.today)}"
    "bill.amount" => "{pounds(bill.amount)}"

    // Regular bills aren't entered beyond the planned weeks, so a verdict there would be too
    // hopeful.
    "status" if row.day > last_planned(state.today) => "Too far off to say"
    "status" => <StatusLabel status={status_of(verdict(state.plan, bill))}/>
    else => {
      name = "{bill.name}, {short_date(row.day, state.today)}"
      <RowButtons name={name} form={:bill(bill)}>
        <PaidButton name={name} on.paid={paying.pay(bill)}/>
      </RowButtons>
    }
  }
}
