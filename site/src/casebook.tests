test "bones are earned once, and slips cost some" {
  var book = Casebook {}
  for number, slips in [0, 1, 2, 3, 300] {
    edit notes = book.page_for(CaseId { level: :scamp, number: number + 1 })
    for steps in 0..slips { notes.slip(List.filled(steps, Spot.cat)) }
    notes.solve()
    notes.slip([:teddy])
    notes.solve()
  }

  expect book.notes.values().map(it => Int(it.bones)) == [3, 2, 2, 1, 1] and book.bones() == 9
  expect book.first_unsolved(:scamp).number == 6 and book.first_unsolved(:puppy).number == 1
}

test "the same spots in another order are another tracing" {
  var notes = Notes {}
  notes.slip([:cat, :mud, :teddy, :cat])
  notes.slip([:cat, :teddy, :mud, :cat])
  notes.slip([:cat, :mud, :teddy, :cat])
  expect notes.slips == 2
}
