fn problem(record: Size, binding: Size, trouble: Trouble) -> Problem {
  Problem { row: 10 + record, column: 7, record, binding, trouble }
}

test "an error outweighs shortened text, whichever comes first" {
  cut = Trouble.shortened(4, 9)
  report = summarize(10, 4, [
    problem(1, 0, cut),
    problem(2, 0, cut),
    problem(3, 0, :out_of_range),
    problem(2, 1, :out_of_range),
    problem(3, 1, cut),
  ])

  expect report.statuses == [:ok, :shortened, :failed, :failed]
  expect report.problems.map(found => (found.record, found.binding))
    == [(1, 0), (2, 0), (2, 1), (3, 0), (3, 1)]
  expect "{report.problems[0]}" == "row 11, column 7: only 4 of 9 bytes fit"
}
