import ./books { Books }
import ./fixtures { Few }
import ./sample_books { entry }

// A name is made of these, and each can be typed in several ways.
type Piece = a | e | accented_e | apostrophe | hyphen | gap

type Typed = List<(Piece, Few)> where it.size <= 4

fn typed(piece: Piece, way: Few) -> Text {
  ways: List<Text> = match piece {
    :a => ["a", "A"]
    :e => ["e", "E"]
    :accented_e => ["é", "É"]
    :apostrophe => ["'", "’", "‘", "ʼ"]
    :hyphen => ["-"]
    :gap => ["P Q", "p  q", "P\u{a0}q", "p\tQ", "p\u{2009}q", "p \u{202f}q", "p\u{3000}q"]
  }

  ways[way % ways.size]
}

fn name_of(name: Typed, shift: Few = 0) -> Text {
  "X" + name.map(((piece, way)) => typed(piece, (way + shift) % 10)).join("")
}

fn pieces(name: Typed) -> List<Piece> { name.map(((piece, _)) => piece) }

expect not is_same_name("Pat O'Brien", each("Pat OBrien", "PatO'Brien", "Pat O' Brien", "Pat"))

test "she has one customer for each name, however often it's typed and in whatever way" (
  names: List<Typed>,
  shift: Few,
) {
  var books = Books()
  for name in names {
    for spelling in [name_of(name), name_of(name, shift: shift)] {
      books.add_invoice(spelling, entry("wall", 1, 0))
    }
  }

  expect books.customers.size == Set.of(names.map(pieces)).size
}
