const jade = Stock { species: :jade, age: :young, seed: 1 }

fn with_two_cuts() -> Lesson {
  Lesson { stock: jade, cuts: [Cut { node: 3 }, Cut { node: 8, note: "Leggy." }] }
}

test "a note stays with its cut as others come and go" {
  var lesson = with_two_cuts()
  lesson.remove_cut(3)
  lesson.add_cut(5)
  lesson.add_cut(8)
  lesson.set_note(5, "Crowded.")
  lesson.set_note(3, "This cut has gone.")
  expect lesson.cut_nodes() == [8, 5]
  expect (lesson.note_on(8), lesson.note_on(5), lesson.note_on(3)) == ("Leggy.", "Crowded.", "")
}

test "only a different plant clears the cuts" {
  var lesson = with_two_cuts()
  expect lesson.wipe(:replant(jade), is_agreed: false)
  expect lesson == with_two_cuts()
  expect lesson.wipe(:replant(Stock { ..jade, seed: 2 }), is_agreed: true)
  expect lesson.cuts.is_empty() and lesson.stock.seed == 2
}
