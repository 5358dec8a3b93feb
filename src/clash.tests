import ./block { Cells }

fn at(low_hz: Hertz, high_hz: Hertz, take cells: Cells) -> Block {
  Block { low_hz, high_hz, cells: json.AsText<Cells>(cells) }
}

fn refusal(before: [Block], after: [Block], rivals: [Block]) -> (Int, Int)? {
  Gain(before, after).first_taken(rivals, none).map(taken => (Int(taken.cell), Int(taken.hz)))
}

test "a block is refused if it shares some width and a cell with a rival's" {
  rivals = [at(10, 20, [5, 6])]
  expect refusal([], [at(0, 10, [5]), at(20, 30, [5]), at(10, 20, [4, 7])], rivals) is none
  expect refusal([], [at(0, 11, [4, 6])], rivals) == (6, 10)
  expect refusal([], [at(19, 30, [5, 6])], rivals) == (5, 19)
}

test "the lowest cell comes before the lowest frequency" {
  wanted = [at(50, 90, [1, 2]), at(0, 45, [2]), at(40, 45, [1])]
  expect refusal([], wanted, [at(0, 5, [1, 2]), at(60, 70, [1]), at(30, 42, [1])]) == (1, 40)
}

test "an amendment is refused only for what it adds in each cell" {
  (held, rivals) = ([at(10, 20, [5]), at(20, 30, [5]), at(0, 50, [7])], [at(0, 50, [5, 6])])
  expect refusal(held, [at(15, 25, [5]), at(10, 30, [5, 8])], rivals) is none
  expect refusal(held, [at(10, 35, [5])], rivals) == (5, 30)
  expect refusal(held, [at(10, 30, [5, 6])], rivals) == (6, 10)
}
