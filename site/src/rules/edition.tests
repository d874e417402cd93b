import ./samples { drawing_of }

fn sample(number: Int) -> Edition {
  var history = History {}
  for count in 1..=3 { _ = history.change(drawing_of([count])) }
  _ = history.undo()
  Edition { number, history }
}

test "an edition reads back, however many of its steps are kept" {
  edition = sample(each(0, 1, 1_800_000_000_000)).within(each(0..=2))
  expect read(write(edition)) == edition
}

test "a history whose number is missing or damaged is the earliest edition" {
  ending = each("", "\n", "\njunk", "\n-5", "\n9223372036854775807")
  expect read(history_text.write(sample(0).history) + ending) == sample(0)
}
