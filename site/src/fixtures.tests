// Small forecasts for the tests of the rules. Days are counted from today, and sums are in pounds.
import ./bills { Bill, Kind }
import ./cash { Cash, Share }
import ./customers { Expected, Invoice }
import ./forecast { Forecast }

// Monday 1 March 2027, which is also where a page test's clock starts.
pub const today = 20_878

pub fn bill(name: Str, kind: Kind, pounds: Int, day: Int) -> Bill {
  Bill { id: 0, name, kind, amount: pounds * 100, due: today + day }
}

pub fn owed(job: Str, pounds: Int, due: Int, latest: Int?) -> Expected {
  Expected {
    invoice: Invoice { id: 0, job, amount: pounds * 100, due: today + due },
    customer: "Ann",
    phone: "",
    usual: today + due,
    latest: latest.map(day => today + day),
  }
}

pub fn promised_by(take one: Expected, day: Int) -> Expected {
  one.invoice.promised = today + day
  one
}

// Each bill and invoice gets its position as its id.
pub fn plan_of(
  spending: Int,
  take bills: List<Bill>,
  take expected: List<Expected> = [],
  tax_pot: Int = 0,
  tax_share: Share = 0,
) -> Forecast {
  for i in 0..bills.size { bills[i].id = i }
  for i in 0..expected.size { expected[i].invoice.id = i }
  Forecast {
    today,
    cash: Cash { spending: spending * 100, tax_pot: tax_pot * 100, tax_share },
    bills,
    expected,
  }
}

// Generated plans use few days and small sums, so that ties and near misses are common.
pub type Few = Int where 0 <= it <= 9

pub data Sketch {
  spending: Few,
  tax_pot: Few,
  bills: List<(Kind, Few, Few)>,
  invoices: List<(Few, Few, Few?)>,
}

pub fn Sketch.plan(self, tax_share: Share = 0) -> Forecast {
  plan_of(
    @spending * 3 - 2,
    @bills.map(((kind, pounds, day)) => bill("bill", kind, pounds + 1, day - 1)),
    expected: @invoices.map(((pounds, due, late)) => {
      owed("job", pounds + 1, due - 3, late.map(days => max(due - 3 + days, 0)))
    }),
    tax_pot: @tax_pot,
    tax_share: tax_share,
  )
}

pub fn jobs(expected: [Expected]) -> List<Text> { expected.map(one => one.invoice.job) }

// The orchard's share is £200, and pays the VAT only if it comes before it.
pub fn wages_after_vat(pounds: Int) -> Forecast {
  bills = [bill("VAT", :tax, 300, 2), bill("wages", :wages, pounds, 8)]
  plan_of(300, bills, expected: [owed("orchard", 1000, 0, 5)], tax_share: 20)
}
