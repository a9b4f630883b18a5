import ./fixtures { today }

const wages = Bill { id: 1, name: "wages", kind: :wages, amount: 500, due: today + 4 }
const paving = Bill { id: 2, name: "paving", kind: :supplier, amount: 900, due: today + 2 }

expect with_move([wages, paving], 2, today + 9).map(bill => bill.day(today) - today) == [4, 9]
expect with_move([wages, paving], 1, today + 9) == [wages, paving]

test "a bill that's moved back to its due date is as it was" {
  expect paving.moved(today + 9).moved(paving.due) == paving
}

test "a bill whose day has passed is still owed, today" {
  expect wages.day(today + 10) == today + 10
  expect paving.moved(today + 9).day(today + 10) == today + 10
}
