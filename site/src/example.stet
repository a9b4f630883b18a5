// Fern & Flint, the invented business that a first visit shows. Its phone numbers are from the
// range that's reserved for fiction.
import ./books { Books, Entry }
import ./cash { Cash }
import ./days { Day, date_of }

// Every date hangs on the coming payday, so that the story is the same whenever the page is opened.
pub fn example_books(today: Day) -> Books {
  friday = today + 2 + (5 - date_of(today + 2).weekday()).floor_mod(7)
  var books = Books(is_example: true)
  books.set_cash(Cash { spending: 3900_00, tax_pot: 3600_00 })
  add_bills(edit books, friday)
  add_customers(edit books, friday) catch _ { panic("their names all differ") }
  books.topped_up(today)
}

fn entry(name: Str, pounds: Int, due: Day) -> Entry { Entry { name, amount: pounds * 100, due } }

fn add_bills(edit books: Books, friday: Day) {
  books.add_bill(:supplier, entry("paving order", 3450, friday - 2))
  books.add_bill(:wages, entry("wages", 1860, friday), repeats: :weekly)
  books.add_bill(:supplier, entry("van lease", 415, friday + 10), repeats: :monthly)
  books.add_bill(:supplier, entry("plant order", 1180, friday + 18))
  books.add_bill(:tax, entry("PAYE", 620, friday + 24))
  books.add_bill(:tax, entry("VAT", 3350, friday + 33))
}

fn add_customers(edit books: Books, friday: Day) {
  books.add_customer("Margaret Ashby", "07700 900142", [6, 14, 9, 7, 8])
  books.add_invoice("Margaret Ashby", entry("orchard job", 4200, friday - 9))

  books.add_customer("Canon Okafor", "07700 900317", [0, 2, 0, 5])
  books.add_invoice("Canon Okafor", entry("rectory hedge", 1450, friday + 3))

  books.add_customer("Brookfield School", "07700 900588", [11, 18, 14, 12])
  books.add_invoice("Brookfield School", entry("school courtyard", 5600, friday))

  books.add_customer("The Swan Hotel", "07700 900764", [9, 20, 13, 11])
  books.add_invoice("The Swan Hotel", entry("hotel terrace", 6900, friday + 14))

  books.add_customer("Tom Varley", "07700 900923", [5, 12, 8])
  books.add_invoice("Tom Varley", entry("pond repair", 780, friday - 25))

  books.add_customer("Priya Nair", "07700 900451", [])
  books.add_invoice("Priya Nair", entry("roof garden", 3300, friday + 17))
}
