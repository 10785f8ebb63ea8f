fn halves(index: Size, by_old: Size, by_new: Size) -> Row {
  Row { index, old_bin: Bin { half: by_old }, new_bin: Bin { half: by_new } }
}

test "each bin's counts are added up, and the bins come in order" {
  both = Bin { full: 3, half: 1 }
  var tally = Tally()
  tally.add([Row { index: 7, old_bin: both, new_bin: both }], "may")
  tally.add([halves(2, 1, 1), Row { index: 7, old_bin: both, new_bin: both }], "june")

  twice = Bin { full: 6, half: 2 }
  expect tally.lines() == [
    Line { row: halves(2, 1, 1), differs_in: [] },
    Line { row: Row { index: 7, old_bin: twice, new_bin: twice }, differs_in: [] },
  ]
}

test "differences that cancel out still name each of their records once" {
  var tally = Tally()
  tally.add([halves(0, 2, 1)], "may")
  tally.add([halves(0, 2, 1)], "may")
  tally.add([halves(0, 1, 1)], "june")
  tally.add([halves(0, 0, 2)], "july")
  expect tally.lines() == [Line { row: halves(0, 5, 5), differs_in: ["may", "july"] }]
}
