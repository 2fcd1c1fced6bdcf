test "bones are earned once, and slips cost some" {
  var book = Casebook {}
  for number, slips in [0, 1, 2, 3, 300] {
    edit notes = book.page_for(CaseId { level: :scamp, number: number + 1 })
    for _ in 0..slips { notes.slip() }
    notes.solve()
    notes.slip()
    notes.solve()
  }

  expect book.notes.values().map(it => Int(it.bones)) == [3, 2, 2, 1, 1] and book.bones() == 9
  expect book.first_unsolved(:scamp).number == 6 and book.first_unsolved(:puppy).number == 1
}
