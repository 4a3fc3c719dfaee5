test "each length is found, with the word before it" {
  expect lengths_in("See 33 (two words): A will [4, 5].") == [(1, 3), (5, 7)]
  expect lengths_in("Will (9) (Two Words)") == [(0, 1), (0, 3)]
  expect lengths_in(each("(9)", "Will (abbr.)", "Will (9", "Will 9)", "Will ()", "")) == []
}
